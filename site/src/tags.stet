// All that a star's tag says: its distance from the chosen star, or a plan's note and its warning.
import ./outlook { Outlook }
import ./rules/network { Network }
import ./rules/plan { Forecast, Standing, is_new_link, spoiled_by }
import ./rules/puzzle { Goal }
import ./rules/stars { Star }
import ./wording { arrival_words }

// Outside a plan, a distance has its star's color. In a plan, every tag is a note, whose tone only
// repeats what its words say.
pub table Look | class: Literal {
  own_color    | "distance"
  plain_note   | "note quiet"
  good_note    | "note good"
  lost_note    | "note lost"
}

// `spoils` has the goals that a link from the chosen star would break. Only a plan warns of them.
pub data Tag { text: Text, look: Look, spoils: List<Goal> = [] }

// There's one for each star, which is none if it has nothing to say.
pub fn tags_of(goals: [Goal], network: Network, chosen: Size?, outlook: Outlook?) -> List<Tag?> {
  List.filled_by(network.stars.size, star => {
    planned = outlook else return distance(network, try chosen, star, :own_color)
    var tag = try note(network, planned, chosen, star)
    if chosen is some(from) and is_new_link(network, from, star) {
      tag.spoils = spoiled_by(goals, network, from, star)
    }

    tag
  })
}

fn note(network: Network, outlook: Outlook, chosen: Size?, star: Size) -> Tag? {
  if chosen is some(from) and outlook.message.year_at(from) is none {
    distance(network, from, star, :plain_note)
  } else if outlook.forecasts.get(star) is some(forecast) {
    forecast_note(forecast, network.stars)
  } else {
    standing_note(try outlook.standings[star], network.stars)
  }
}

fn distance(network: Network, from: Size, to: Size, look: Look) -> Tag? {
  if from == to { return none }
  Tag { text: network.delay(from, to).with_noun("year"), look }
}

fn forecast_note(forecast: Forecast, stars: [Star]) -> Tag {
  match forecast {
    :flies(flight) => Tag {
      text: arrival_words(flight, stars),
      look: if flight.fate == :heard { :good_note } else { :lost_note },
    }
    :has_it_already => Tag { text: "has it already", look: :plain_note }
    :never_sent => Tag { text: "never sent", look: :lost_note }
  }
}

fn standing_note(standing: Standing, stars: [Star]) -> Tag {
  match standing {
    :sends(year) => Tag { text: "sends {year}", look: :plain_note }
    :hears(year) => Tag { text: "hears {year}", look: :plain_note }
    :misses(flight) => Tag { text: arrival_words(flight, stars), look: :lost_note }
  }
}
