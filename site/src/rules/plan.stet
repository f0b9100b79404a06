// A goal that's followed while links are drawn, and what has become of its message at each star.
import ./conversation { Conversation }
import ./flights { Flight, flights_of }
import ./network { Network }
import ./puzzle { Goal }
import ./relay { Message, keeps_the_rules }

pub type Leg = greeting | answer

pub data Plan { goal: Goal, leg: Leg = :greeting }

// It's none for an answer to a greeting that isn't heard.
pub fn Plan.message(self, network: Network) -> Message? {
  require @goal.pair.is_in(network)

  conversation = Conversation(network, @goal.pair)
  match @leg {
    :greeting => conversation.greeting
    :answer => conversation.answer
  }
}

pub fn can_plan_answer(goal: Goal, network: Network) -> Bool {
  goal.wish == :answered and Conversation(network, goal.pair).heard() is not none
}

pub type Standing = sends(year: Int) | hears(year: Int) | misses(nearest: Flight)

// It's none if the message never comes to this star at all.
pub fn standing_at(network: Network, message: Message, star: Size) -> Standing? {
  proved require keeps_the_rules(network, message)
  require star < network.stars.size

  if star == message.sender { return :sends(message.sent) }
  if message.year_at(star) is some(year) { return :hears(year) }
  misses = flights_of(network, message).filter(flight => flight.to == star)
  :misses(try misses.min_by(it => (network.stars[star].years_out(it.arrives), it.arrives)))
}
