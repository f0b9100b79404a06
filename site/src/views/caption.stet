// The line at the foot of the map, which tells the story or says what to do next.
import ../game { game }

pub view Caption(game: game) {
  <p class="caption" role="status">
    if game.clock.year is none {
      {prompt(game)}
    } else if game.clock.is_at_end {
      "The ages are over, with {game.score}. Drag along the timeline to look back."
    } else if game.latest_lines.last() is some(last) {
      for at, line in game.latest_lines key at {
        <span class.loss={line.is_loss}>{line.text}</span> " "
      }

      // There's room for only one star's words.
      if last.quote is some(words) { <q style.color={last.voice.color}>{words}</q> }
    }
  </p>
}

fn prompt(game: game) -> Text {
  if game.chosen is some(chosen) {
    star = game.stars[chosen]
    "{star.name.title} is home to {star.name.people}. Pick a star to link it to."
  } else if game.hint is some(link) {
    advice = if game.network.links_left() == 0 { " Remove another link to make room." } else { "" }
    "One solution links {game.stars[link.a].name.title} and {game.stars[link.b].name.title}.{advice}"
  } else if not game.has_links {
    "Drag from one star to another to link them, or press one and then the other."
  } else if game.network.links_left() > 0 {
    "A link's number is the years that it takes. Press the number to remove it."
  } else {
    "Every link is drawn. Play the ages, and see who hears."
  }
}
