// The flights that are drawn while the ages play, and whose words each one carries.
import ./rules/conversation { Conversation }
import ./rules/flights { Flight, flights_of }
import ./rules/network { Network }
import ./rules/relay { Message, send }

pub data Signal { flight: Flight, speaker: Size, is_answer: Bool }

// Conversations can share a greeting, whose flights are still drawn only once.
pub fn featured(conversations: [Conversation]) -> List<Signal> {
  var signals = List<Signal>()
  for signal in conversations.flat_map(signals_of) {
    if not signals.has(signal) { signals.push(signal) }
  }

  signals
}

// What became of a conversation. A message that got there is shown by its route alone, and one that
// didn't by everywhere that it tried.
fn signals_of(conversation: Conversation) -> List<Signal> {
  out = telling(conversation.network, conversation.greeting, conversation.route_out(), false)
  answer = conversation.answer else return out
  out + telling(conversation.network, answer, conversation.route_home(), true)
}

fn telling(network: Network, message: Message, route: [Size], is_answer: Bool) -> List<Signal> {
  all_signals(network, message, is_answer).filter(signal => {
    flight = signal.flight
    if route.is_empty() {
      flight.fate != :already_heard
    } else {
      flight.fate == :heard and route.has(flight.to)
    }
  })
}

// The talk in the background, which is every greeting, and each answer that gets home.
pub fn chatter(network: Network, heard: [Conversation]) -> List<Signal> {
  var signals = List<Signal>()
  for at, star in network.stars {
    signals += all_signals(network, send(network, at, star.dawn), false)
  }

  answered = heard.filter(conversation => conversation.answered() is not none)
  signals + answered.flat_map(signals_of).filter(signal => signal.is_answer)
}

fn all_signals(network: Network, message: Message, is_answer: Bool) -> List<Signal> {
  flights_of(network, message).map(flight => Signal { flight, speaker: message.sender, is_answer })
}
