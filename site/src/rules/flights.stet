// Each trip that a message makes along a link, including those that come to nothing.
import ./network { Network }
import ./relay { Message, keeps_the_rules }

part lemmas/flights

pub type Fate = heard | too_early | too_late | already_heard

pub data Flight { from: Size, to: Size, leaves: Int, arrives: Int, fate: Fate }

// A star doesn't send a message back down the link that it came by, since that end has it already.
pub fn flights_of(network: Network, message: Message) -> List<Flight> {
  proved require keeps_the_rules(network, message)
  claim never panics
  claim terminates

  // Whatever is shown leaves in the one year that its star heard it, and takes its link's delay.
  claim every flight in result { is_on_time(network, message, flight) }
  claim every flight in result { has_its_true_fate(network, message, flight) }

  // A star that has the message sends it down each of its other links, and only once.
  claim every from in 0..network.stars.size {
    every to in 0..network.stars.size {
      count_along(result, from, to) == if is_passed_on(network, message, from, to) { 1 } else { 0 }
    }
  }

  var flights = List<Flight>()
  for from, found in message.hearings {
    hearing = found else continue
    proof relay.is_heard_only_once_sent(network, message, from)
    for to in 0..network.stars.size {
      invariant are_all_true(network, message, flights)
      invariant has_got_as_far_as(network, message, flights, from, to)

      if to == hearing.from or not network.joins(from, to) { continue }
      arrives = hearing.year + network.delay(from, to)
      fate = fate_of(network, message, from, to, arrives)
      flights.push(Flight { from, to, leaves: hearing.year, arrives, fate })
    }
  }

  flights
}

fn fate_of(network: Network, message: Message, from: Size, to: Size, arrives: Int) -> Fate {
  if arrives < network.stars[to].dawn { return :too_early }
  hearing = message.hearings[to] else return :too_late
  if hearing.from == from { :heard } else { :already_heard }
}

// Nobody hears a message without a flight that brings it, and none is lost on a star that's there.
pub proof fn flights_tell_what_was_heard(network: Network, message: Message, star: Size) {
  require keeps_the_rules(network, message) and star < network.stars.size

  spec flights = flights_of(network, message)
  claim if star != message.sender and message.year_at(star) is some(year) {
    any flight in flights {
      flight.to == star and flight.arrives == year and flight.fate == :heard
    }
  }

  claim every flight in flights {
    if flight.to == star and flight.fate is :too_early | :too_late {
      not network.stars[star].is_listening(flight.arrives)
    }
  }

  if star != message.sender and message.hearings[star] is some(hearing) {
    prove count_along(flights, hearing.from, star) == 1
  }
}

spec fn is_on_time(network: Network, message: Message, flight: Flight) -> Bool {
  flight.from < message.hearings.size
    and message.year_at(flight.from) == flight.leaves
    and network.joins(flight.from, flight.to)
    and flight.arrives == flight.leaves + network.delay(flight.from, flight.to)
}

spec fn count_along(flights: [Flight], from: Size, to: Size) -> Int {
  flights.count(flight => flight.from == from and flight.to == to)
}

spec fn is_passed_on(network: Network, message: Message, from: Size, to: Size) -> Bool {
  message.hearings[from] is some(hearing) and hearing.from != to and network.joins(from, to)
}

// No two of these can hold at once, so a flight has only one true fate.
spec fn has_its_true_fate(network: Network, message: Message, flight: Flight) -> Bool {
  if flight.to >= min(network.stars.size, message.hearings.size) { return false }
  (star, found) = (network.stars[flight.to], message.hearings[flight.to])
  match flight.fate {
    :too_early => flight.arrives < star.dawn
    :too_late => flight.arrives > star.dusk and found is none
    :heard => star.dawn <= flight.arrives <= star.dusk
      and found is some(hearing)
      and hearing.from == flight.from
      and hearing.year == flight.arrives
    :already_heard => flight.arrives >= star.dawn
      and found is some(hearing)
      and hearing.from != flight.from
      and hearing.year <= flight.arrives
  }
}

// How far along its link the flight is in this year, from 0 to 1, if it's under way.
pub fn Flight.progress(self, year: F64) -> F64? {
  if F64(@leaves) <= year < F64(@arrives) {
    (year - F64(@leaves)) / F64(@arrives - @leaves)
  } else {
    none
  }
}
