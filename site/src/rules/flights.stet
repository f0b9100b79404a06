// Each trip that a message makes along a link, including those that come to nothing.
import ./network { Network }
import ./relay { Message }

pub type Fate = heard | too_early | too_late | already_heard

pub data Flight { from: Size, to: Size, leaves: Int, arrives: Int, fate: Fate }

// A star doesn't send a message back down the link that it came by, since that end has it already.
pub fn flights_of(network: Network, message: Message) -> List<Flight> {
  // Whatever is shown leaves in the one year that its star heard it, and takes its link's delay.
  claim every flight in result {
    message.year_at(flight.from) == flight.leaves
      and network.joins(flight.from, flight.to)
      and flight.arrives == flight.leaves + network.delay(flight.from, flight.to)
  }

  var flights = List<Flight>()
  for from, found in message.hearings {
    hearing = found else continue
    for to in 0..network.stars.size {
      if to == hearing.from or not network.joins(from, to) { continue }
      arrives = hearing.year + network.delay(from, to)
      fate = fate_of(network, message, from, to, arrives)
      flights.push(Flight { from, to, leaves: hearing.year, arrives, fate })
    }
  }

  flights
}

fn fate_of(network: Network, message: Message, from: Size, to: Size, arrives: Int) -> Fate {
  if arrives < network.stars[to].dawn { return :too_early }
  hearing = message.hearings[to] else return :too_late
  if hearing.from == from { :heard } else { :already_heard }
}

// How far along its link the flight is in this year, from 0 to 1, if it's under way.
pub fn Flight.progress(self, year: F64) -> F64? {
  if F64(@leaves) <= year < F64(@arrives) {
    (year - F64(@leaves)) / F64(@arrives - @leaves)
  } else {
    none
  }
}
