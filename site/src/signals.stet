// The flights that are drawn while the ages play, and whose words each one carries.
import ./rules/conversation { Conversation }
import ./rules/flights { Flight, flights_of }
import ./rules/network { Network }
import ./rules/puzzle { Goal }
import ./rules/relay { Message, keeps_the_rules, route_to, send }

// `greeter` is whose greeting this is, or whose greeting it answers.
pub data Signal { flight: Flight, speaker: Size, greeter: Size }

pub fn Signal.is_answer(self) -> Bool { @speaker != @greeter }

// What these goals turn on. Goals can share a greeting, whose flights are still drawn only once.
pub fn featured(network: Network, goals: [Goal]) -> List<Signal> {
  var signals = List<Signal>()
  for goal in goals {
    conversation = Conversation(network, goal.pair)
    back = if goal.wish == :answered { answer_of(conversation) } else { [] }
    for signal in greeting_of(conversation) + back {
      if not signals.has(signal) { signals.push(signal) }
    }
  }

  signals
}

fn greeting_of(conversation: Conversation) -> List<Signal> {
  pair = conversation.pair
  telling(conversation.network, conversation.greeting, pair.hearer, pair.greeter)
}

fn answer_of(conversation: Conversation) -> List<Signal> {
  answer = conversation.answer else return []
  telling(conversation.network, answer, conversation.pair.greeter, conversation.pair.greeter)
}

// The flights that tell what became of a message at one star. That's its route if it was heard, or
// else the routes of its misses. If it never came near, it's everywhere that it went.
fn telling(network: Network, message: Message, star: Size, greeter: Size) -> List<Signal> {
  proved require keeps_the_rules(network, message)

  all = routes(network, message, greeter)
  is_heard = message.year_at(star) is not none
  last_legs = all.filter(it => it.flight.to == star and (it.flight.fate == :heard) == is_heard)
  if last_legs.is_empty() { return all }
  relays = last_legs.flat_map(it => route_to(network, message, it.flight.from))
  all.filter(it => it.flight.fate == :heard and relays.has(it.flight.to)) + last_legs
}

// Everywhere that a message is heard or lost.
pub fn routes(network: Network, message: Message, greeter: Size) -> List<Signal> {
  proved require keeps_the_rules(network, message)

  all_signals(network, message, greeter).filter(it => it.flight.fate != :already_heard)
}

// The talk in the background, which is every greeting, and each answer that gets home.
pub fn chatter(network: Network, heard: [Conversation]) -> List<Signal> {
  var signals = List<Signal>()
  for at, star in network.stars {
    signals += all_signals(network, send(network, at, star.dawn), at)
  }

  answered = heard.filter(conversation => conversation.answered() is not none)
  signals + answered.flat_map(answer_of)
}

fn all_signals(network: Network, message: Message, greeter: Size) -> List<Signal> {
  proved require keeps_the_rules(network, message)

  flights_of(network, message).map(flight => Signal { flight, speaker: message.sender, greeter })
}
