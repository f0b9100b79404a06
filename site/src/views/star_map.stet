// The map. Lines are SVG, and the stars and the links' numbers are buttons that lie on top.
import browser
import ../game { game }
import ../gesture { gesture }
import ../layout/chart { Chart }
import ../layout/link_numbers { LinkNumber, numbers_for }
import ../layout/ruler { ruler }
import ../layout/tag_boxes { shift_of, tag_boxes_for, tether_end }
import ../rules/network { Link }
import ../screen
import ../wording { link_words }
import ./backdrop { Backdrop }
import ./caption { Caption }
import ./traffic { Routes, Traffic }

pub view StarMap(game: game) {
  live measure = ruler()
  live measured = Chart { ..Chart.of(game.stars, screen.is_upright), layout: @measure.layout }
  live numbers = numbers_for(@measured, game.network.links)
  live chart = Chart { ..@measured, tag_boxes: tag_boxes_for(@measured, @numbers) }
  live hand = gesture(game, @chart)

  <section class="sky" aria-label="Star map">
    <Backdrop/>
    <div class="frame">
      <div
        class="chart"
        class.lonely={not game.has_links}
        class.playing={not game.is_drawing and not game.clock.is_at_end}
        tabindex="-1"
        style.--units={@chart.width}
        style.--aspect={@chart.width / @chart.height}
        on.mount={@measure.watch(element)}
        on.pointermove={@hand.move(event)}
        on.pointerup={@hand.release(event)}
        on.pointercancel={@hand.cancel(event)}
        on.pointerleave={@hand.leave()}
      >
        <svg
          viewBox="0 0 {@chart.width} {@chart.height}"
          role="presentation"
          on.click={game.let_go()}
        >
          for link in game.network.links key (link.a, link.b) {
            (start, end) = (@chart.points[link.a], @chart.points[link.b])
            <line
              class="beam"
              class.at-stake={game.at_stake == link}
              x1={start.x}
              y1={start.y}
              x2={end.x}
              y2={end.y}
            />
          }
          for link, number in @numbers key (link.a, link.b) {
            foot = number.foot else continue
            <line class="stem" x1={foot.x} y1={foot.y} x2={number.middle.x} y2={number.middle.y}/>
            <circle class="foot" cx={foot.x} cy={foot.y} r="4"/>
          }
          if game.hint.to_draw is some(link) and game.is_drawing {
            (start, end) = (@chart.points[link.a], @chart.points[link.b])
            <line class="hint" x1={start.x} y1={start.y} x2={end.x} y2={end.y}/>
          }
          if game.clock.year is some(year) {
            <Traffic game={game} chart={@chart} numbers={@numbers} year={year}/>
          }
          if game.outlook is some(outlook) {
            <Routes game={game} chart={@chart} numbers={@numbers} signals={outlook.routes}/>
          }
          for at, tag in @chart.tag_boxes key at {
            (start, end) = (@chart.points[at], tether_end(@chart, at, tag) else continue)
            <line class="tether" x1={start.x} y1={start.y} x2={end.x} y2={end.y}/>
          }
          if @hand.line is some((start, end)) {
            <line class="draft" x1={start.x} y1={start.y} x2={end.x} y2={end.y}/>
          }
        </svg>
        for at in 0..game.stars.size {
          <StarButton game={game} chart={@chart} hand={@hand} at={at}/>
        }
        <LinkNumbers game={game} chart={@chart} numbers={@numbers}/>
      </div>
    </div>
    <Caption game={game} regarded={@hand.regarded}/>
  </section>
}

view StarButton(game: game, chart: Chart, hand: gesture, at: Size) {
  live star = game.stars[at]
  live shift = shift_of(chart, at)

  // When the ages are over, every star is lit again, to show the whole story.
  live year = if game.clock.is_at_end { none } else { game.clock.whole_year }

  <button
    class="star plain"
    class.unborn={@year is some(year) and year < @star.dawn}
    class.gone={@year is some(year) and year > @star.dusk}
    aria-label={@star.name.title}
    aria-describedby="about-{@star.name.name}"
    aria-pressed={game.chosen == at}
    style.left="{chart.percent_across(chart.points[at])}%"
    style.top="{chart.percent_down(chart.points[at])}%"
    style.color={@star.name.color}
    on.pointerdown={hand.press(at, event)}
    // With this, the star follows a pointer that leaves it, and the moves bubble to the chart.
    on.pointermove={}
    on.click={hand.click(at, event)}
    on.focus={hand.focus(at)}
    on.blur={hand.focus(none)}
  >
    <span class="orb"></span>
    <span class="name">{@star.name.title}</span>
    <span id="about-{@star.name.name}">
      <span class="years">"{@star.dawn}–{@star.dusk}"</span>
      <span class="tag" style.--x="{@shift.x}px" style.--y="{@shift.y}px">
        if game.tags[at] is some(tag) {
          <span class={tag.look.class}>{tag.text}</span>
          if not tag.spoils.is_empty() { <span class="spoils">"spoils"</span> }
        }
      </span>
    </span>
  </button>
}

view LinkNumbers(game: game, chart: Chart, numbers: Map<Link, LinkNumber>) {
  for link in game.network.links key (link.a, link.b) {
    number = numbers.get(link) else panic("every link has a number")
    years = game.network.delay(link.a, link.b)
    <button
      class="length plain"
      class.at-stake={game.at_stake == link}
      aria-label="Remove the link of {years} years between {link_words(link, game.stars)}"
      aria-description={
        if game.at_stake == link { some("A new link would replace this one.") } else { none }
      }
      style.left="{chart.percent_across(number.middle)}%"
      style.top="{chart.percent_down(number.middle)}%"
      on.click={game.links.remove(link)}
    >
      "{years}"
    </button>
  }
}
