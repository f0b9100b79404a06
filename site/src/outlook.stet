// What the map and the timeline show of a plan.
import ./rules/flights { Flight }
import ./rules/network { Network }
import ./rules/plan { Forecast, Plan, is_new_link, standing_at }
import ./rules/relay { Message, keeps_the_rules }
import ./rules/stars { Star }
import ./signals { Signal }
import ./wording { arrival_words }

// A note's tone only repeats what its words say.
pub type Tone = quiet | good | lost

pub data Note { text: Text, tone: Tone }

// `notes` has a place for each star. `offers` are the flights that the chosen star's new links
// would carry. `can_shift` is true if one of those links would change when that star has the
// message.
pub data Outlook {
  message: Message,
  routes: List<Signal>,
  notes: List<Note?>,
  offers: List<Flight> = [],
  can_shift: Bool = false,
}

// It's none for an answer to a greeting that isn't heard.
pub fn outlook_of(plan: Plan, network: Network, chosen: Size?) -> Outlook? {
  message = try plan.message(network)
  var outlook = Outlook {
    message,
    routes: signals.routes(network, message, plan.goal.pair.greeter),
    notes: List.filled_by(network.stars.size, star => note_so_far(network, message, star)),
  }

  from = chosen else return outlook
  for to in 0..network.stars.size {
    if message.year_at(from) is none {
      outlook.notes[to] = distance_note(network, from, to)
    } else if is_new_link(network, from, to) {
      forecast = plan.forecast(network, from, to)
      outlook.notes[to] = forecast_note(forecast, network.stars)
      match forecast {
        :flies(flight) => {
          outlook.offers.push(flight)
          if message.year_at(from) != flight.leaves { outlook.can_shift = true }
        }
        :never_sent => outlook.can_shift = true
        :has_it_already => {}
      }
    }
  }

  outlook
}

fn note_so_far(network: Network, message: Message, star: Size) -> Note? {
  proved require keeps_the_rules(network, message)

  match try standing_at(network, message, star) {
    :sends(year) => Note { text: "sends {year}", tone: :quiet }
    :hears(year) => Note { text: "hears {year}", tone: :quiet }
    :misses(flight) => Note { text: arrival_words(flight, network.stars), tone: :lost }
  }
}

fn forecast_note(forecast: Forecast, stars: [Star]) -> Note {
  match forecast {
    :flies(flight) => Note {
      text: arrival_words(flight, stars),
      tone: if flight.fate == :heard { :good } else { :lost },
    }
    :has_it_already => Note { text: "has it already", tone: :quiet }
    :never_sent => Note { text: "never sent", tone: :lost }
  }
}

fn distance_note(network: Network, from: Size, to: Size) -> Note? {
  if from == to { return none }
  Note { text: network.delay(from, to).with_noun("year"), tone: :quiet }
}
