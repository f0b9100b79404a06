// How one message spreads through a network. Greetings and answers both travel this way.
import ./network { Network }
import ./stars { Year }

part lemmas/relay

// When a star took a message in, and which neighbor it came from. The sender is its own neighbor.
pub data Hearing { year: Year, from: Size }

// `hearings` has a place for each star. There's room for only one, since a star relays only once.
pub data Message { sender: Size, sent: Year, hearings: List<Hearing?> }

// The star was listening, and a linked star passed the message on exactly one delay before.
spec fn is_explained(network: Network, hearings: [Hearing?], star: Size) -> Bool {
  hearing = hearings[star] else return true
  network.stars[star].is_listening(hearing.year)
    and hearing.from < hearings.size
    and network.joins(hearing.from, star)
    and hearings[hearing.from] is some(before)
    and hearing.year == before.year + network.delay(hearing.from, star)
}

// If this link brings the message while someone is listening, they hear it then, or already have.
spec fn is_not_missed(network: Network, hearings: [Hearing?], from: Size, to: Size) -> Bool {
  before = hearings[from] else return true
  year = before.year + network.delay(from, to)
  if network.joins(from, to) and network.stars[to].is_listening(year) {
    hearings[to] is some(hearing) and hearing.year <= year
  } else {
    true
  }
}

// The rules of the game, for one message.
pub spec fn keeps_the_rules(network: Network, message: Message) -> Bool {
  hearings = message.hearings
  hearings.size == network.stars.size
    and message.sender < hearings.size
    and hearings[message.sender] == Hearing { year: message.sent, from: message.sender }
    and (every star in 0..hearings.size {
      star == message.sender or is_explained(network, hearings, star)
    })
    and (every from in 0..hearings.size {
      every to in 0..hearings.size { is_not_missed(network, hearings, from, to) }
    })
}

// Each hearing leads back to the sending, through earlier and earlier years.
pub proof fn is_heard_only_once_sent(network: Network, message: Message, star: Size) {
  require keeps_the_rules(network, message) and star < network.stars.size
  decreases message.year_at(star) else 0
  claim if message.year_at(star) is some(year) { year >= message.sent }

  if star != message.sender and message.hearings[star] is some(hearing) {
    is_heard_only_once_sent(network, message, hearing.from)
  }
}

// The rules leave nothing open. Any two accounts of a message that keep them agree on who heard it
// and when, even if the links were drawn in another order.
pub proof fn rules_settle_every_year(
  network: Network,
  message: Message,
  redrawn: Network,
  retold: Message,
) {
  require are_accounts_of_one_message(network, message, redrawn, retold)
  claim every star in 0..network.stars.size { message.year_at(star) == retold.year_at(star) }

  agree_before(network, message, redrawn, retold, 100_001)
}

pub spec fn are_accounts_of_one_message(
  network: Network,
  message: Message,
  redrawn: Network,
  retold: Message,
) -> Bool {
  network.is_drawn_like(redrawn)
    and keeps_the_rules(network, message)
    and keeps_the_rules(redrawn, retold)
    and message.sender == retold.sender
    and message.sent == retold.sent
}

// Follows a message until nobody else will hear it. Arrivals are taken in the order of their years,
// so the first that a star is given is the first that it could hear.
pub fn send(network: Network, sender: Size, sent: Year) -> Message {
  require sender < network.stars.size
  claim never panics
  claim terminates
  claim result.sender == sender and result.sent == sent
  claim keeps_the_rules(network, result)

  // Nobody hears a message before it was sent, or in the same year.
  claim every star, found in result.hearings {
    if star != sender and found is some(hearing) { hearing.year > sent }
  }

  var hearings = List<Hearing?>.filled(network.stars.size, none)
  hearings[sender] = Hearing { year: sent, from: sender }
  spec var now: Int = sent
  while next_hearing(network, hearings) is some((star, hearing)) {
    decreases hearings.count(found => found is none)
    invariant hearings[sender] == Hearing { year: sent, from: sender }
    invariant every at in 0..hearings.size { at == sender or is_explained(network, hearings, at) }

    // All that has been heard is in the past, and all that's still to be heard is in the future.
    invariant every at in 0..hearings.size {
      if hearings[at] is some(past) { past.year <= now and (at == sender or past.year > sent) }
    }

    invariant every from in 0..hearings.size {
      every to in 0..hearings.size {
        (hearings[to] is none or is_not_missed(network, hearings, from, to))
          and (if new_arrival(network, hearings, from, to) is some(year) { year >= now })
      }
    }

    hearings[star] = hearing
    spec now = hearing.year
  }

  Message { sender, sent, hearings }
}

// The next star to hear the message, among those that haven't yet.
fn next_hearing(network: Network, hearings: [Hearing?]) -> (Size, Hearing)? {
  require hearings.size == network.stars.size
  claim is_real(network, hearings, result)
  claim every from in 0..hearings.size {
    every to in 0..hearings.size {
      is_no_later(result, new_arrival(network, hearings, from, to))
    }
  }

  var earliest: (Size, Hearing)? = none
  for from in 0..hearings.size {
    for to in 0..hearings.size {
      invariant every done in 0..from {
        every other in 0..hearings.size {
          is_no_later(earliest, new_arrival(network, hearings, done, other))
        }
      }

      // The same goes for the links from this star that have been tried.
      invariant every done in 0..to {
        is_no_later(earliest, new_arrival(network, hearings, from, done))
      }

      year = new_arrival(network, hearings, from, to) else continue
      if earliest is some((_, best)) and best.year <= year { continue }
      earliest = (to, Hearing { year, from })
    }
  }

  earliest
}

spec fn is_real(network: Network, hearings: [Hearing?], next: (Size, Hearing)?) -> Bool {
  (star, hearing) = next else return true
  star < hearings.size
    and hearing.from < hearings.size
    and new_arrival(network, hearings, hearing.from, star) == hearing.year
}

spec fn is_no_later(next: (Size, Hearing)?, arrival: Year?) -> Bool {
  year = arrival else return true
  next is some((_, hearing)) and hearing.year <= year
}

// The year in which one star would pass the message to another that's listening and hasn't had it.
fn new_arrival(network: Network, hearings: [Hearing?], from: Size, to: Size) -> Year? {
  require hearings.size == network.stars.size and from < hearings.size and to < hearings.size
  claim never panics

  before = try hearings[from]
  if hearings[to] is not none or not network.joins(from, to) { return none }
  year = before.year + network.delay(from, to)
  if network.stars[to].is_listening(year) { year } else { none }
}

pub fn Message.year_at(self, star: Size) -> Year? {
  require star < @hearings.size
  claim never panics
  claim if @hearings[star] is some(hearing) { result == hearing.year } else { result is none }

  @hearings[star]?.year
}

// Each step of the route is along a link, and the delays of those links add up to `years`.
pub spec fn takes_exactly(network: Network, route: [Size], years: Int) -> Bool {
  if route.size < 2 { return years == 0 }
  (from, to) = (route[route.size - 2], route[route.size - 1])
  from < network.stars.size
    and to < network.stars.size
    and network.joins(from, to)
    and takes_exactly(network, route[..route.size - 1], years - network.delay(from, to))
}

// Each star on the route heard the message, and had it from the one before.
pub spec fn was_relayed_along(message: Message, route: [Size]) -> Bool {
  every at in 1..route.size {
    route[at] < message.hearings.size and message.hearings[route[at]]?.from == route[at - 1]
  }
}

// The stars that a message went through to be heard at `star`, from its sender to `star` itself.
// It's empty if the message wasn't heard there.
pub fn route_to(network: Network, message: Message, star: Size) -> List<Size> {
  proved require keeps_the_rules(network, message)
  require star < network.stars.size
  decreases message.year_at(star) else 0
  claim terminates
  claim was_relayed_along(message, result)
  claim if message.year_at(star) is some(year) {
    result.first() == message.sender
      and result.last() == star
      and takes_exactly(network, result, year - message.sent)
  } else {
    result.is_empty()
  }

  hearing = message.hearings[star] else return []
  if star == message.sender { [star] } else { route_to(network, message, hearing.from) + [star] }
}
