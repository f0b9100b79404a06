// The flights that are drawn while the ages play, and whose words each one carries.
import ./rules/conversation { Conversation }
import ./rules/flights { Flight, flights_of }
import ./rules/network { Network }
import ./rules/puzzle { Goal }
import ./rules/relay { Message, send }

pub data Signal { flight: Flight, speaker: Size, is_answer: Bool }

// What these goals turn on. Goals can share a greeting, whose flights are still drawn only once.
pub fn featured(network: Network, goals: [Goal]) -> List<Signal> {
  var signals = List<Signal>()
  for goal in goals {
    conversation = Conversation(network, goal.pair)
    back = if goal.wish == :answered { answer_of(conversation) } else { [] }
    for signal in greeting_of(conversation) + back {
      if not signals.has(signal) { signals.push(signal) }
    }
  }

  signals
}

fn greeting_of(conversation: Conversation) -> List<Signal> {
  telling(conversation.network, conversation.greeting, conversation.route_out(), false)
}

fn answer_of(conversation: Conversation) -> List<Signal> {
  answer = conversation.answer else return []
  telling(conversation.network, answer, conversation.route_home(), true)
}

// A message that got there is shown by its route alone, and one that didn't by all that it tried.
fn telling(network: Network, message: Message, route: [Size], is_answer: Bool) -> List<Signal> {
  all_signals(network, message, is_answer).filter(signal => {
    flight = signal.flight
    if route.is_empty() {
      flight.fate != :already_heard
    } else {
      flight.fate == :heard and route.has(flight.to)
    }
  })
}

// The talk in the background, which is every greeting, and each answer that gets home.
pub fn chatter(network: Network, heard: [Conversation]) -> List<Signal> {
  var signals = List<Signal>()
  for at, star in network.stars {
    signals += all_signals(network, send(network, at, star.dawn), false)
  }

  answered = heard.filter(conversation => conversation.answered() is not none)
  signals + answered.flat_map(answer_of)
}

fn all_signals(network: Network, message: Message, is_answer: Bool) -> List<Signal> {
  flights_of(network, message).map(flight => Signal { flight, speaker: message.sender, is_answer })
}
