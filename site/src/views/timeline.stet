// The timeline has a row for each star. A message is a slanting line from one row to another, so
// it's heard if it ends on a bar.
import ../game { game }
import ../rules/stars { Star }
import ../signals { Signal }

pub view Timeline(game: game) {
  <section class="timeline" aria-label="Timeline" style.--rows={game.stars.size}>
    <div class="names" aria-hidden="true">
      for at, star in game.stars key at {
        <span style.color={star.name.color}>{star.name.title}</span>
      }
    </div>
    <div class="plot">
      <svg aria-hidden="true">
        <Axis game={game}/>
        for at, star in game.stars key at { <Span game={game} star={star} at={at}/> }
        if game.outlook is some(outlook) {
          for at, signal in outlook.routes key at {
            <Journey game={game} signal={signal} until={signal.flight.arrives}/>
          }
          <g class="offers" style.color={game.stars[outlook.message.sender].name.color}>
            for flight in outlook.offers key flight.to {
              <Offer game={game} from={flight.from} to={flight.to} leaves={flight.leaves}/>
            }
          </g>
        } else if game.chosen is some(chosen) {
          <Reach game={game} from={chosen}/>
        }
        if game.clock.year is some(year) {
          for at, signal in game.story.featured
              if signal.flight.leaves <= game.clock.known_until
              key at {
            <Journey game={game} signal={signal} until={game.clock.known_until}/>
          }
          <line class="now" x1="{across(game, year)}%" x2="{across(game, year)}%" y1="0" y2="100%"/>
        }
      </svg>
      <Slider game={game}/>
    </div>
  </section>
}

// The browser moves a slider as soon as a finger lands on it, even one that then scrolls the page.
// So that first year waits until the finger has slid or lifted.
type Finger = away | landing | resting(year: Int)

view Slider(game: game) {
  var finger = Finger.away

  fn move_to(year: Int) {
    if @finger == :landing {
      @finger = :resting(year)
    } else {
      @finger = :away
      game.seek(year)
    }
  }

  <input
    type="range"
    aria-label="Year"
    min="0"
    max={game.last_year}
    disabled={not game.has_links}
    value={game.clock.whole_year else 0}
    on.input={move_to(value)}
    on.pointerdown={@finger = if event.touch { :landing } else { :away }}
    on.pointerup={
      if @finger is :resting(year) { game.seek(year) }
      @finger = :away
    }
    on.pointercancel={@finger = :away}
  />
}

fn across(game: game, year: F64) -> F64 { 100.0 * year / F64(game.last_year) }

fn down(game: game, star: Size) -> F64 { 100.0 * (F64(star) + 0.5) / F64(game.stars.size) }

view Axis(game: game) {
  step = if game.last_year <= 800 { 100 } else { 500 }

  for year in 0..game.last_year by 100 {
    x = across(game, F64(year))
    <line class="century" class.major={year % step == 0} x1="{x}%" x2="{x}%" y1="0" y2="100%"/>
    if year % step == 0 { <text x="{x}%" y="100%" dy="15">"{year}"</text> }
  }
}

view Span(game: game, star: Star, at: Size) {
  (from, to) = (across(game, F64(star.dawn)), across(game, F64(star.dusk)))
  y = down(game, at)

  <line class="span" x1="{from}%" x2="{to}%" y1="{y}%" y2="{y}%" stroke={star.name.color}/>
}

// Where the chosen star's greeting would land on each other row, if it went there directly.
view Reach(game: game, from: Size) {
  star = game.stars[from]

  <g style.color={star.name.color}>
    for to in 0..game.stars.size if to != from {
      <Offer game={game} from={from} to={to} leaves={star.dawn}/>
    }
  </g>
}

// Where a message would land, by a link that may not be drawn yet.
view Offer(game: game, from: Size, to: Size, leaves: Int) {
  arrives = leaves + game.network.delay(from, to)
  (x, y) = (across(game, F64(arrives)), down(game, to))

  <line
    class="reach"
    x1="{across(game, F64(leaves))}%"
    y1="{down(game, from)}%"
    x2="{x}%"
    y2="{y}%"
  />
  <circle
    class="landing"
    class.lost={not game.stars[to].is_listening(arrives)}
    cx="{x}%"
    cy="{y}%"
    r="3.5"
  />
}

// A flight is drawn as far as the years have been seen.
view Journey(game: game, signal: Signal, until: Int) {
  flight = signal.flight
  seen_until = min(flight.arrives, until)
  progress = flight.progress(F64(seen_until)) else 1.0
  (top, bottom) = (down(game, flight.from), down(game, flight.to))
  (x, y) = (across(game, F64(seen_until)), top + (bottom - top) * progress)
  has_arrived = seen_until == flight.arrives

  <g class.answer={signal.is_answer()} style.color={game.stars[signal.speaker].name.color}>
    <line class="journey" x1="{across(game, F64(flight.leaves))}%" y1="{top}%" x2="{x}%" y2="{y}%"/>
    if has_arrived {
      <circle class="landing" class.lost={flight.fate != :heard} cx="{x}%" cy="{y}%" r="3.5"/>
    }
  </g>
}
