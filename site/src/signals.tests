import ./rules/conversation { Pair, who_heard_whom }
import ./rules/network { network_of }
import ./rules/stars { star_at }

fn hops(signals: [Signal]) -> List<Text> {
  signals.map(it => "{it.speaker}: {it.flight.from} to {it.flight.to} {it.flight.fate.name}")
}

// Star 0 has two neighbors. Star 1 is gone soon after it could hear, and star 2 comes late.
fn corner() -> Network {
  sky = [star_at(0, 0, dusk: 650), star_at(300, 0, dusk: 300), star_at(0, 400, dawn: 500)]
  network_of(sky, [(0, 1), (0, 2)])
}

test "a conversation that succeeds is shown by its routes" {
  signals = featured(corner(), [Goal { wish: :answered, pair: Pair { greeter: 0, hearer: 1 } }])
  expect hops(signals) == ["0: 0 to 1 heard", "1: 1 to 0 heard"]
  expect signals.map(signal => signal.is_answer()) == [false, true]
}

test "an answer isn't featured if the goal is only to be heard" {
  expect hops(featured(corner(), [Goal { wish: :heard, pair: Pair { greeter: 0, hearer: 1 } }]))
    == ["0: 0 to 1 heard"]
}

test "a greeting that misses is shown by its way there" {
  goal = Goal { wish: :heard, pair: Pair { greeter: 0, hearer: 2 } }
  expect hops(featured(corner(), [goal])) == ["0: 0 to 2 too_early"]
}

test "a greeting that never comes near is shown everywhere that it went" {
  network = Network(corner().stars + [star_at(900, 900)], 2).with_links(corner().links)
  expect hops(featured(network, [Goal { wish: :heard, pair: Pair { greeter: 0, hearer: 3 } }]))
    == ["0: 0 to 1 heard", "0: 0 to 2 too_early"]
}

test "a detour is shown without the early arrival, or the trip back to the sender" {
  sky = [
    star_at(0, 0),
    star_at(0, 300),
    star_at(400, 0, dawn: 700),
    star_at(500, 0),
    star_at(900, 0),
  ]
  network = network_of(sky, [(0, 1), (0, 2), (1, 2), (2, 3)])
  shown = [2, 3, 4].map(hearer => hops(featured(network, [
    Goal { wish: :heard, pair: Pair { greeter: 0, hearer } },
  ])))
  expect shown[0] == ["0: 0 to 1 heard", "0: 1 to 2 heard"]
  expect shown[1] == ["0: 0 to 1 heard", "0: 1 to 2 heard", "0: 2 to 3 heard"]

  // It never comes near star 4, so there the early arrival is part of the story.
  expect shown[2]
    == ["0: 0 to 1 heard", "0: 0 to 2 too_early", "0: 1 to 2 heard", "0: 2 to 3 heard"]
}

test "the chatter has every greeting, and only the answers that get home" {
  signals = chatter(corner(), who_heard_whom(corner()))
  expect hops(signals.filter(signal => not signal.is_answer())) == [
    "0: 0 to 1 heard",
    "0: 0 to 2 too_early",
    "1: 0 to 2 heard",
    "1: 1 to 0 heard",
    "2: 2 to 0 too_late",
  ]
  expect hops(signals.filter(signal => signal.is_answer())) == ["1: 1 to 0 heard"]
}
