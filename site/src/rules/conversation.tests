import random
import ./chapters { chapters }
import ./network { network_of }
import ./relay { SmallSky, year_by_year }
import ./samples { attempt_at, two_random_puzzles }
import ./stars { star_at }

const first_two = Pair { greeter: 0, hearer: 1 }

test "an answer counts only if the greeter is still listening" {
  dusk = each(599, 600)
  network = network_of([star_at(0, 0, dusk: dusk), star_at(300, 0)], [(0, 1)])
  conversation = Conversation(network, first_two)
  expect conversation.heard() == 300
  expect conversation.answered() == if dusk == 600 { 600 } else { none }
}

test "an answer finds another way home when the greeting's relay has gone" {
  sky = [star_at(0, 0), star_at(300, 400), star_at(300, 0, dusk: 400), star_at(0, 400, dawn: 1000)]
  conversation = Conversation(network_of(sky, [(0, 2), (2, 1), (1, 3), (3, 0)]), first_two)
  expect conversation.heard() == 700 and conversation.route_out() == [0, 2, 1]
  expect conversation.answered() == 1400 and conversation.route_home() == [1, 3, 0]
}

test "with no links, nobody hears anybody" {
  expect who_heard_whom(network_of([star_at(0, 0), star_at(300, 0)], [])).is_empty()
}

// A line of the list, in plain numbers.
pub data Exchange { heard: Int, greeter: Int, hearer: Int, answered: Int? }

pub fn exchanges_year_by_year(network: Network) -> List<Exchange> {
  var exchanges = List<Exchange>()
  for greeter, star in network.stars {
    for hearer, found in year_by_year(network, greeter, star.dawn) {
      if hearer != greeter and found is some(heard) {
        answered = year_by_year(network, hearer, heard)[greeter]
        exchanges.push(Exchange { heard, greeter, hearer, answered })
      }
    }
  }

  exchanges.sorted_by(it => it.heard)
}

fn exchanges_listed(network: Network) -> List<Exchange> {
  who_heard_whom(network).map(it => Exchange {
    heard: it.heard() else 0,
    greeter: it.pair.greeter,
    hearer: it.pair.hearer,
    answered: it.answered().map(year => Int(year)),
  })
}

test "who heard whom is what it would be year by year" (sky: SmallSky) {
  expect exchanges_listed(sky.network()) == exchanges_year_by_year(sky.network())
}

test "each chapter's solution is heard as it would be year by year" {
  solution = chapters[each(0..chapters.size)].puzzle.solution
  expect exchanges_listed(solution) == exchanges_year_by_year(solution)
}

test "attempts at a chapter and a made-up sky are heard as they would be year by year" (seed: Int) {
  var rng = random.new(seed)
  for puzzle in two_random_puzzles(edit rng) {
    network = attempt_at(puzzle.solution, edit rng)
    expect exchanges_listed(network) == exchanges_year_by_year(network)
  }
}

test "in a row of twenty stars that outlast every message, everyone hears and answers everyone" {
  sky = List.filled_by(20, at => star_at(10 * at, 0))
  listed = exchanges_listed(network_of(sky, List.filled_by(19, at => (at, at + 1))))
  expect Set.of(listed.map(it => (it.greeter, it.hearer))).size == 380 and listed.size == 380
  expect listed.all(
    it => it.heard == 10 * (it.greeter - it.hearer).abs() and it.answered == 2 * it.heard
  )
}
