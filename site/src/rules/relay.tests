import ./network { network_of }
import ./stars { Star, star_at }

fn years(message: Message) -> List<Int?> {
  message.hearings.map(found => found.map(hearing => Int(hearing.year)))
}

// From star 0, star 2 is 400 years away directly, and 300 + 500 by way of star 1.
fn triangle(dawn: Year, dusk: Year) -> List<Star> {
  [star_at(0, 0), star_at(0, 300), star_at(400, 0, dawn: dawn, dusk: dusk)]
}

test "a greeting that comes too early is lost, and a detour brings it in time" {
  direct = network_of(triangle(700, 900), [(0, 2)])
  expect years(send(direct, 0, 0)) == [0, none, none]
  expect route_to(direct, send(direct, 0, 0), 2).is_empty()
  both = network_of(triangle(700, 900), [(0, 2), (0, 1), (1, 2)])
  expect years(send(both, 0, 0)) == [0, 300, 800]
  expect route_to(both, send(both, 0, 0), 2) == [0, 1, 2]
}

test "an arrival counts in the first and last years of the span" {
  sent = each(299, 300, 500, 501)
  message = send(network_of(triangle(700, 900), [(0, 2)]), 0, sent)
  expect message.year_at(2) == if sent is 300 | 500 { sent + 400 } else { none }
}

test "a star relays only its first hearing, even if a later one would have got through" {
  sky = triangle(0, 900) + [star_at(500, 0, dawn: 900, dusk: 1000)]
  long_way = [(0, 1), (1, 2), (2, 3)]
  expect years(send(network_of(sky, long_way), 0, 0)) == [0, 300, 800, 900]
  expect years(send(network_of(sky, long_way + [(0, 2)]), 0, 0)) == [0, 300, 400, none]
}

test "a star with nobody listening passes nothing on" {
  sky = triangle(700, 900) + [star_at(500, 0)]
  expect years(send(network_of(sky, [(0, 2), (2, 3)]), 0, 0)) == [0, none, none, none]
}

type Small = Int where 0 <= it <= 12
type Slot = Int where 0 <= it <= 5

// A sky that's a few light-years wide, so that ties and the ends of spans come up often.
pub data SmallSky { spots: [(Small, Small, Small, Small); 6], pairs: List<(Slot, Slot)> }

pub fn SmallSky.network(self) -> Network {
  sky = @spots.map(((x, y, dawn, span)) => star_at(x, y, dawn: dawn, dusk: dawn + 3 * span + 1))
  network_of(sky, @pairs.filter(((a, b)) => a != b).map(((a, b)) => (Int(a), Int(b))))
}

// The rules as the brief tells them: the years go by one at a time, with signals on their way.
pub fn year_by_year(network: Network, sender: Int, sent: Int) -> List<Int?> {
  var heard = List<Int?>.filled(network.stars.size, none)
  var signals: List<(Int, Int)> = [(sender, sent)]
  for year in sent..=(network.stars.map(star => star.dusk).max() else 0) {
    for (at, due) in copy signals {
      star = network.stars[at]
      if due != year or heard[at] is not none or year < star.dawn or year > star.dusk { continue }
      heard[at] = year
      for link in network.links {
        if link.a != at and link.b != at { continue }
        other = network.stars[link.a + link.b - at]
        length = F64((star.x - other.x).pow(2) + (star.y - other.y).pow(2)).sqrt().ceil()
        signals.push((link.a + link.b - at, year + length.to_int_clamped(1, 20_000)))
      }
    }
  }

  heard
}

test "a message spreads as it would year by year" (sky: SmallSky, sender: Slot) {
  network = sky.network()
  sent = network.stars[sender].dawn
  expect years(send(network, sender, sent)) == year_by_year(network, sender, sent)
}
