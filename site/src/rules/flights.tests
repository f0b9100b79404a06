import ./network { network_of }
import ./relay { SmallSky }
import ./stars { star_at }

test "every trip is listed, with what became of it" {
  sky = [star_at(0, 0), star_at(0, 300), star_at(400, 0, dawn: 500), star_at(400, 300, dusk: 600)]
  network = network_of(sky, [(0, 1), (0, 2), (1, 2), (2, 3)])
  expect flights_of(network, relay.send(network, 0, 0)) == [
    Flight { from: 0, to: 1, leaves: 0, arrives: 300, fate: :heard },
    Flight { from: 0, to: 2, leaves: 0, arrives: 400, fate: :too_early },
    Flight { from: 1, to: 2, leaves: 300, arrives: 800, fate: :heard },
    Flight { from: 2, to: 0, leaves: 800, arrives: 1200, fate: :already_heard },
    Flight { from: 2, to: 3, leaves: 800, arrives: 1100, fate: :too_late },
  ]
}

test "a star that hears a message is shown hearing it just once" (sky: SmallSky) {
  network = sky.network()
  message = relay.send(network, 0, network.stars[0].dawn)
  heard = flights_of(network, message).filter(flight => flight.fate == :heard)
  for star in 1..network.stars.size {
    years = heard.filter(flight => flight.to == star).map(flight => flight.arrives)
    expected: List<Int> = if message.year_at(star) is some(year) { [year] } else { [] }
    expect years == expected
  }
}

test "a flight is under way from when it leaves until it arrives" {
  flight = Flight { from: 0, to: 1, leaves: 100, arrives: 500, fate: :heard }
  expect [99.0, 100.0, 200.0, 500.0].map(year => flight.progress(year)) == [none, 0.0, 0.25, none]
}

test "a message that comes round to a star that had it isn't lost, even if they've gone" {
  sky = [star_at(0, 0, dusk: 100), star_at(0, 300), star_at(400, 0, dawn: 500)]
  network = network_of(sky, [(0, 1), (0, 2), (1, 2)])
  expect flights_of(network, relay.send(network, 0, 0)).last()
    == Flight { from: 2, to: 0, leaves: 800, arrives: 1200, fate: :already_heard }
}
