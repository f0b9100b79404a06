// The controls between the map and the timeline.
import icons { Icon }
import ../game { game }

pub view Toolbar(game: game) {
  <div class="toolbar">
    <LinksLeft game={game}/>
    <div class="tools">
      <Tool
        label="Undo"
        icon={icons.undo_2}
        disabled={not game.links.can_undo}
        on.click={game.links.undo_edit()}
      />
      <Tool
        label="Redo"
        icon={icons.redo_2}
        disabled={not game.links.can_redo}
        on.click={game.links.redo_edit()}
      />
      <Tool
        label="Clear the links"
        icon={icons.eraser}
        disabled={not game.has_links}
        on.click={game.links.clear()}
      />
      <Tool label="Hint" icon={icons.lightbulb} on.click={game.give_hint()}/>
    </div>
    <Transport game={game}/>
  </div>
}

view Transport(game: game) {
  <div class="transport">
    if game.clock.whole_year is some(year) { <p class="year">"Year " <b>"{year}"</b></p> }
    <button
      class="play"
      class.primary={not game.clock.has_ended}
      disabled={not game.has_links}
      on.click={game.play_or_pause()}
    >
      if game.clock.is_running {
        <Icon name={icons.pause}/> "Pause"
      } else if game.clock.is_at_end {
        <Icon name={icons.rotate_ccw}/> "Replay"
      } else if game.is_drawing {
        <Icon name={icons.play}/> "Play the ages"
      } else {
        <Icon name={icons.play}/> "Go on"
      }
    </button>
    <Tool
      label="Skip to the end"
      icon={icons.skip_forward}
      disabled={not game.has_links or game.clock.is_at_end}
      on.click={game.skip_to_end()}
    />
  </div>
}

view LinksLeft(game: game) {
  left = game.network.links_left()

  <p class="budget">
    <span class="pips" aria-hidden="true">
      for at in 0..game.network.budget { <i class.spent={at >= left}></i> }
    </span>
    <span class="left">"{left.with_noun("link")} left"</span>
  </p>
}

// A button that has only an icon.
pub view Tool(label: Str, icon: icons.Drawing, ...button) {
  <button class="ghost icon" aria-label={label} data-tip={label} ...><Icon name={icon}/></button>
}
