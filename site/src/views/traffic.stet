// The messages on the map, as they are in one year, or as a plan has them.
import ../game { game }
import ../layout/chart { Chart, Point }
import ../layout/crosses { cross_along }
import ../layout/link_numbers { LinkNumber }
import ../rules/flights { Flight }
import ../rules/network { Link }
import ../signals { Signal }

pub view Traffic(game: game, chart: Chart, numbers: Map<Link, LinkNumber>, year: F64) {
  for at, signal in game.story.chatter if not game.story.featured.has(signal) key at {
    progress = signal.flight.progress(year) else continue
    spot = along(chart, signal.flight, progress)
    <circle
      class="murmur"
      cx={spot.x}
      cy={spot.y}
      r="2.5"
      fill={game.stars[signal.speaker].name.color}
    />
  }
  for at, signal in game.story.featured if F64(signal.flight.leaves) <= year key at {
    <g class.answer={signal.is_answer()} style.color={game.stars[signal.speaker].name.color}>
      if signal.flight.progress(year) is some(progress) {
        <Comet chart={chart} flight={signal.flight} progress={progress}/>
      } else {
        seconds = (year - F64(signal.flight.arrives)) / game.years_a_second
        <Arrival chart={chart} numbers={numbers} flight={signal.flight} seconds_ago={seconds}/>
      }
    </g>
  }
}

pub view Routes(game: game, chart: Chart, numbers: Map<Link, LinkNumber>, signals: [Signal]) {
  for at, signal in signals key at {
    <g class.answer={signal.is_answer()} style.color={game.stars[signal.speaker].name.color}>
      if signal.flight.fate == :heard {
        <Trail chart={chart} flight={signal.flight} progress={1.0}/>
      } else {
        <Loss chart={chart} numbers={numbers} flight={signal.flight}/>
      }
    </g>
  }
}

view Comet(chart: Chart, flight: Flight, progress: F64) {
  head = along(chart, flight, progress)

  <Trail chart={chart} flight={flight} progress={progress}/>
  <circle class="halo" cx={head.x} cy={head.y} r="13"/>
  <circle class="comet" cx={head.x} cy={head.y} r="5"/>
}

view Arrival(chart: Chart, numbers: Map<Link, LinkNumber>, flight: Flight, seconds_ago: F64) {
  star = chart.points[flight.to]

  if flight.fate == :heard {
    <Trail chart={chart} flight={flight} progress={1.0}/>
    if seconds_ago < 1.0 {
      <circle
        class="ripple"
        cx={star.x}
        cy={star.y}
        r={12.0 + 60.0 * seconds_ago.sqrt()}
        opacity={1.0 - seconds_ago}
      />
    }
  } else {
    <Loss chart={chart} numbers={numbers} flight={flight}/>
  }
}

view Loss(chart: Chart, numbers: Map<Link, LinkNumber>, flight: Flight) {
  short = cross_along(chart, numbers, flight.from, flight.to)
  spot = along(chart, flight, short)

  <g class="lost">
    <Trail chart={chart} flight={flight} progress={short}/>
    <path class="cross" d="M {spot.x - 5.0} {spot.y - 5.0} l 10 10 m 0 -10 l -10 10"/>
  </g>
}

view Trail(chart: Chart, flight: Flight, progress: F64) {
  (start, end) = (along(chart, flight, 0.0), along(chart, flight, progress))

  <line class="trail" x1={start.x} y1={start.y} x2={end.x} y2={end.y}/>
}

// Messages keep to the right of a link, so that those going opposite ways can be told apart.
const lane = 4.0

fn along(chart: Chart, flight: Flight, progress: F64) -> Point {
  (start, end) = (chart.points[flight.from], chart.points[flight.to])
  (spot, sideways) = (start.toward(end, progress), lane / start.distance_to(end))
  Point { x: spot.x - (end.y - start.y) * sideways, y: spot.y + (end.x - start.x) * sideways }
}
