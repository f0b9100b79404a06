// What the map and the timeline show of a plan.
import ./rules/network { Network }
import ./rules/plan { Plan, standing_at }
import ./rules/relay { Message, keeps_the_rules }
import ./signals { Signal }
import ./wording { arrival_words }

// A note's tone only repeats what its words say.
pub type Tone = quiet | good | lost

pub data Note { text: Text, tone: Tone }

// `notes` has a place for each star.
pub data Outlook { message: Message, routes: List<Signal>, notes: List<Note?> }

// It's none for an answer to a greeting that isn't heard.
pub fn outlook_of(plan: Plan, network: Network) -> Outlook? {
  message = try plan.message(network)
  Outlook {
    message,
    routes: signals.routes(network, message, plan.goal.pair.greeter),
    notes: List.filled_by(network.stars.size, star => note_so_far(network, message, star)),
  }
}

fn note_so_far(network: Network, message: Message, star: Size) -> Note? {
  proved require keeps_the_rules(network, message)

  match try standing_at(network, message, star) {
    :sends(year) => Note { text: "sends {year}", tone: :quiet }
    :hears(year) => Note { text: "hears {year}", tone: :quiet }
    :misses(flight) => Note { text: arrival_words(flight, network.stars), tone: :lost }
  }
}
