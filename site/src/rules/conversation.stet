// One star's greeting, and another's answer to it.
import ./network { Link, Network }
import ./relay { Message, keeps_the_rules, takes_exactly, was_relayed_along }
import ./stars { Year }

pub data Pair { greeter: Size, hearer: Size } where greeter != hearer

pub fn Pair.direct_link(self) -> Link { Link.between(@greeter, @hearer) }

pub fn Pair.is_in(self, network: Network) -> Bool {
  @greeter < network.stars.size and @hearer < network.stars.size
}

pub type Conversation {
  pub readonly network: Network,
  pub readonly pair: Pair,
  pub readonly greeting: Message,
  pub readonly answer: Message?,
}
  claim @pair.greeter < @network.stars.size and @pair.hearer < @network.stars.size
  // A star says hello in the first year that it listens.
  claim keeps_the_rules(@network, @greeting)
  claim @greeting.sender == @pair.greeter and @greeting.sent == @network.stars[@pair.greeter].dawn
  // There's an answer just if the greeting was heard, and it leaves in that year.
  claim match @answer {
    some(answer) => keeps_the_rules(@network, answer)
      and answer.sender == @pair.hearer
      and @greeting.year_at(@pair.hearer) == answer.sent
    none => @greeting.year_at(@pair.hearer) is none
  }

pub fn Conversation.new(network: Network, pair: Pair) -> Conversation {
  require pair.is_in(network)
  claim never panics
  claim terminates
  claim result.pair == pair and result.network == network

  // Nobody gets an answer from a star that hasn't heard them yet, or once they're gone themselves.
  claim if result.answered() is some(answered) {
    result.heard() is some(heard)
      and network.stars[pair.greeter].dawn < heard < answered <= network.stars[pair.greeter].dusk
  }

  greeting = relay.send(network, pair.greeter, network.stars[pair.greeter].dawn)
  heard = greeting.year_at(pair.hearer)
    else return Conversation { network, pair, greeting, answer: none }
  Conversation { network, pair, greeting, answer: relay.send(network, pair.hearer, heard) }
}

pub fn Conversation.heard(self) -> Year? {
  claim result == @greeting.hearings[@pair.hearer]?.year

  @greeting.year_at(@pair.hearer)
}

pub fn Conversation.answered(self) -> Year? {
  claim match @answer {
    some(answer) => result == answer.hearings[@pair.greeter]?.year
    none => result is none
  }

  if @answer is some(answer) { answer.year_at(@pair.greeter) } else { none }
}

// There's only one way that a conversation can go, whatever the order of the links.
pub proof fn rules_settle_a_conversation(one: Conversation, other: Conversation) {
  require one.network.is_drawn_like(other.network) and one.pair == other.pair
  claim one.heard() == other.heard() and one.answered() == other.answered()

  relay.rules_settle_every_year(one.network, one.greeting, other.network, other.greeting)
  if one.answer is some(answer) and other.answer is some(retold) {
    relay.rules_settle_every_year(one.network, answer, other.network, retold)
  }
}

pub fn Conversation.route_out(self) -> List<Size> {
  claim terminates
  claim was_relayed_along(@greeting, result)
  claim if @heard() is some(heard) {
    result.first() == @pair.greeter
      and result.last() == @pair.hearer
      and takes_exactly(@network, result, heard - @network.stars[@pair.greeter].dawn)
  }

  relay.route_to(@network, @greeting, @pair.hearer)
}

// An answer spreads as a greeting does, so it may come home by another route.
pub fn Conversation.route_home(self) -> List<Size> {
  claim terminates
  claim if @answer is some(answer) { was_relayed_along(answer, result) }
  claim if @heard() is some(heard) and @answered() is some(answered) {
    result.first() == @pair.hearer
      and result.last() == @pair.greeter
      and takes_exactly(@network, result, answered - heard)
  }

  if @answer is some(answer) { relay.route_to(@network, answer, @pair.greeter) } else { [] }
}

// Every greeting that was heard, once for each star that heard it, in the order that they were
// heard.
pub fn who_heard_whom(network: Network) -> List<Conversation> {
  claim never panics
  claim terminates
  claim every it in result { it.network == network and it.heard() is not none }
  claim every at in 1..result.size {
    (result[at - 1].heard() else 0) <= (result[at].heard() else 0)
  }

  // Nobody who heard a greeting is left out, and no line comes twice.
  claim every greeter in 0..network.stars.size {
    has_lines_for(network, result, greeter, network.stars.size)
  }

  claim has_each_pair_once(result)

  var heard = List<Conversation>()
  for greeter in 0..network.stars.size {
    for hearer in 0..network.stars.size {
      invariant has_each_pair_once(heard)
      invariant every it in heard {
        it.network == network
          and (it.pair.greeter < greeter
            or (it.pair.greeter == greeter and it.pair.hearer < hearer))
      }

      invariant every done in 0..greeter { has_lines_for(network, heard, done, network.stars.size) }

      // This greeter has its lines too, as far as the loop has got.
      invariant has_lines_for(network, heard, greeter, hearer)

      if greeter == hearer { continue }
      conversation = Conversation(network, Pair { greeter, hearer })
      if conversation.heard() is not none { heard.push(conversation) }
    }
  }

  heard.sorted_by(conversation => conversation.heard() else 0)
}

// The list has a line for each of the first `count` stars that hears this one's greeting.
spec fn has_lines_for(network: Network, list: [Conversation], greeter: Size, count: Size) -> Bool {
  greeting = relay.send(network, greeter, network.stars[greeter].dawn)
  every hearer in 0..count {
    hearer == greeter
      or greeting.year_at(hearer) is none
      or any it in list { it.pair.greeter == greeter and it.pair.hearer == hearer }
  }
}

spec fn has_each_pair_once(list: [Conversation]) -> Bool {
  every later in 0..list.size {
    every earlier in 0..later { list[earlier].pair != list[later].pair }
  }
}
