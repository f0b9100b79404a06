// What the page says about links and goals, and about what became of each message.
import ./rules/conversation { Conversation }
import ./rules/flights { Flight, flights_of }
import ./rules/network { Link, Network }
import ./rules/puzzle { Goal, Wish }
import ./rules/relay { Message, keeps_the_rules }
import ./rules/stars { Star }

// A link's stars are named in the order of the timeline's rows.
pub fn link_words(link: Link, stars: [Star]) -> Text {
  "{stars[link.a].name.title} and {stars[link.b].name.title}"
}

// A goal is said as the greeter, these words, and the hearer.
pub table wish_words(wish: Wish) -> Str {
  :heard    => "is heard by"
  :answered => "gets an answer from"
  :unheard  => "is never heard by"
}

pub fn goal_words(goal: Goal, stars: [Star]) -> Text {
  (greeter, hearer) = (stars[goal.pair.greeter], stars[goal.pair.hearer])
  "{greeter.name.title} {wish_words(goal.wish)} {hearer.name.title}"
}

// How a goal turned out. `year` is when that was settled, if it was before the ages ended.
pub data Outcome { is_met: Bool, year: Int?, reason: Text }

pub fn outcome_of(goal: Goal, network: Network) -> Outcome {
  conversation = Conversation(network, goal.pair)
  is_met = goal.is_met(network)
  heard = conversation.heard() else {
    miss = why_not_heard(network, conversation.greeting, goal.pair.hearer)
    return Outcome { is_met, year: none, reason: "The greeting {miss}." }
  }

  if goal.wish != :answered {
    return Outcome { is_met, year: Int(heard), reason: hearing_words(conversation) }
  }

  year = conversation.answered().map(answered => Int(answered))
  Outcome { is_met, year, reason: "Heard in {heard}. {answer_words(conversation)}" }
}

pub fn hearing_words(conversation: Conversation) -> Text {
  year = conversation.heard() else return "Never heard."
  "Heard in {year}{by_way_of(conversation.route_out(), conversation.network.stars)}."
}

pub fn answer_words(conversation: Conversation) -> Text {
  answer = conversation.answer else return "Never answered."
  if conversation.answered() is some(year) {
    "The answer came in {year}{by_way_of(conversation.route_home(), conversation.network.stars)}."
  } else {
    "The answer {why_not_heard(conversation.network, answer, conversation.pair.greeter)}."
  }
}

fn by_way_of(route: [Size], stars: [Star]) -> Text {
  relays = route[1..route.size - 1].map(at => "{stars[at].name.title}")
  if relays.is_empty() { "" } else { ", by way of {listed(relays)}" }
}

// As in "one, two and three".
pub fn listed(items: [Text]) -> Text {
  last = items.last() else return ""
  if items.size == 1 { last } else { "{items[..items.size - 1].join(", ")} and {last}" }
}

// Gives the nearest miss at the star itself, or else the last place where the message was lost.
fn why_not_heard(network: Network, message: Message, star: Size) -> Text {
  proved require keeps_the_rules(network, message)

  stars = network.stars
  lost = flights_of(network, message).filter(flight => message.year_at(flight.to) is none)
  misses = lost.filter(flight => flight.to == star)
  if misses.min_by(flight => years_out(flight, stars)) is some(miss) {
    return "reached {stars[star].name.title} {lateness(miss, stars)}, in {miss.arrives}"
  }

  never_got = "never got to {stars[star].name.title}"
  last = lost.max_by(flight => flight.arrives) else return never_got
  "{never_got}. It was lost at {stars[last.to].name.title} {lateness(last, stars)}, in {last.arrives}"
}

fn years_out(flight: Flight, stars: [Star]) -> Int { stars[flight.to].years_out(flight.arrives) }

// For a flight that found nobody listening, this is something like "12 years too early".
pub fn lateness(flight: Flight, stars: [Star]) -> Text {
  "{years_out(flight, stars).with_noun("year")} too {early_or_late(flight)}"
}

// A note's words for an arrival, such as "1169, in time" or "777, 123 early".
pub fn arrival_words(flight: Flight, stars: [Star]) -> Text {
  if flight.fate == :heard { return "{flight.arrives}, in time" }
  "{flight.arrives}, {years_out(flight, stars)} {early_or_late(flight)}"
}

fn early_or_late(flight: Flight) -> Str {
  if flight.fate == :too_early { "early" } else { "late" }
}
