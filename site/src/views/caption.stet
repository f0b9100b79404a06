// The line at the foot of the map, which says what to do next.
import ../game { game }

pub view Caption(game: game) {
  <p class="caption" role="status">{prompt(game)}</p>
}

fn prompt(game: game) -> Text {
  if game.chosen is some(chosen) {
    star = game.stars[chosen]
    "{star.name.title} is home to {star.name.people}. Pick a star to link it to."
  } else if not game.has_links {
    "Drag from one star to another to link them, or press one and then the other."
  } else if game.network.links_left() > 0 {
    "A link's number is the years that it takes. Press the number to remove it."
  } else {
    "Every link is drawn. Play the ages, and see who hears."
  }
}
