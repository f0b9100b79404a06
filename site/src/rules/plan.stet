// A goal that's followed while links are drawn: what has become of its message at each star, and
// what one more link would do.
import ./conversation { Conversation }
import ./flights { Fate, Flight, flights_of }
import ./network { Link, Network }
import ./puzzle { Goal }
import ./relay { Message, keeps_the_rules }

pub type Leg = greeting | answer

pub data Plan { goal: Goal, leg: Leg = :greeting }

// It's none for an answer to a greeting that isn't heard.
pub fn Plan.message(self, network: Network) -> Message? {
  require @goal.pair.is_in(network)

  conversation = Conversation(network, @goal.pair)
  match @leg {
    :greeting => conversation.greeting
    :answer => conversation.answer
  }
}

pub fn can_plan_answer(goal: Goal, network: Network) -> Bool {
  goal.wish == :answered and Conversation(network, goal.pair).heard() is not none
}

pub type Standing = sends(year: Int) | hears(year: Int) | misses(nearest: Flight)

// It's none if the message never comes to this star at all.
pub fn standing_at(network: Network, message: Message, star: Size) -> Standing? {
  proved require keeps_the_rules(network, message)
  require star < network.stars.size

  if star == message.sender { return :sends(message.sent) }
  if message.year_at(star) is some(year) { return :hears(year) }
  misses = flights_of(network, message).filter(flight => flight.to == star)
  :misses(try misses.min_by(it => (network.stars[star].years_out(it.arrives), it.arrives)))
}

pub type Forecast = flies(Flight) | has_it_already | never_sent

// What a new link would do with the message. It's read from the sky that has that link, since the
// link may change the greeting's route, and so when the answer leaves, or whether it does at all.
pub fn Plan.forecast(self, network: Network, from: Size, to: Size) -> Forecast {
  require @goal.pair.is_in(network) and is_new_link(network, from, to)

  message = @message(network.supposing(Link.between(from, to))) else return :never_sent
  leaves = message.year_at(from) else return :never_sent
  arrives = leaves + network.delay(from, to)
  if message.year_at(to) is some(year) and year <= arrives {
    if year < arrives or is_brought_in(year, network, message, to) { return :has_it_already }
  }

  star = network.stars[to]
  fate: Fate = if arrives < star.dawn {
    :too_early
  } else if arrives > star.dusk {
    :too_late
  } else {
    :heard
  }

  :flies(Flight { from, to, leaves, arrives, fate })
}

pub fn is_new_link(network: Network, from: Size, to: Size) -> Bool {
  from < network.stars.size
    and to < network.stars.size
    and from != to
    and not network.joins(from, to)
}

// Whether one of this network's links brings the message to the star in this very year.
fn is_brought_in(year: Int, network: Network, message: Message, star: Size) -> Bool {
  for from, found in message.hearings {
    hearing = found else continue
    if network.joins(from, star) and hearing.year + network.delay(from, star) == year {
      return true
    }
  }

  false
}

// The goals that are met now, and wouldn't be with a new link between these stars.
pub fn spoiled_by(goals: [Goal], network: Network, one: Size, other: Size) -> List<Goal> {
  require goals.all(goal => goal.pair.is_in(network)) and is_new_link(network, one, other)

  drawn = network.supposing(Link.between(one, other))
  goals.filter(goal => goal.is_met(network) and not goal.is_met(drawn))
}
