import ./network { network_of }
import ./relay { SmallSky, year_by_year }
import ./stars { star_at }

const first_two = Pair { greeter: 0, hearer: 1 }

test "an answer counts only if the greeter is still listening" {
  dusk = each(599, 600)
  network = network_of([star_at(0, 0, dusk: dusk), star_at(300, 0)], [(0, 1)])
  conversation = Conversation(network, first_two)
  expect conversation.heard() == 300
  expect conversation.answered() == if dusk == 600 { 600 } else { none }
}

test "an answer finds another way home when the greeting's relay has gone" {
  sky = [star_at(0, 0), star_at(300, 400), star_at(300, 0, dusk: 400), star_at(0, 400, dawn: 1000)]
  conversation = Conversation(network_of(sky, [(0, 2), (2, 1), (1, 3), (3, 0)]), first_two)
  expect conversation.heard() == 700 and conversation.route_out() == [0, 2, 1]
  expect conversation.answered() == 1400 and conversation.route_home() == [1, 3, 0]
}

test "with no links, nobody hears anybody" {
  expect who_heard_whom(network_of([star_at(0, 0), star_at(300, 0)], [])).is_empty()
}

test "who heard whom is what it would be year by year" (sky: SmallSky) {
  network = sky.network()
  var expected = List<(Int, Int, Int, Int?)>()
  for greeter, star in network.stars {
    for hearer, found in year_by_year(network, greeter, star.dawn) {
      if hearer != greeter and found is some(year) {
        expected.push((year, greeter, hearer, year_by_year(network, hearer, year)[greeter]))
      }
    }
  }

  listed = who_heard_whom(network).map(it => {
    (
      Int(it.heard() else 0),
      Int(it.pair.greeter),
      Int(it.pair.hearer),
      it.answered().map(year => Int(year)),
    )
  })

  expect listed == expected.sorted_by(row => row.0)
}
