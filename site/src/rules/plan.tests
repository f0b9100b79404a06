import ./conversation { Pair }
import ./network { network_of }
import ./stars { star_at }

const first_two = Goal { wish: :answered, pair: Pair { greeter: 0, hearer: 1 } }

fn standings(plan: Plan, network: Network) -> List<Standing?> {
  message = plan.message(network) else panic("the plan has no message")
  List.filled_by(network.stars.size, star => standing_at(network, message, star))
}

test "each star sends a message, hears it, misses it or never meets it" {
  sky = [star_at(0, 0, dusk: 500), star_at(300, 0), star_at(0, 400)]
  network = network_of(sky, [(0, 1)])
  expect standings(Plan { goal: first_two }, network) == [Standing.sends(0), :hears(300), none]
  late = Flight { from: 1, to: 0, leaves: 300, arrives: 600, fate: :too_late }
  expect standings(Plan { goal: first_two, leg: :answer }, network)
    == [Standing.misses(late), :sends(300), none]
}

test "there's an answer to plan only if the goal asks for one, and the greeting is heard" {
  sky = [star_at(0, 0), star_at(300, 0)]
  expect can_plan_answer(first_two, network_of(sky, [(0, 1)]))
  expect not can_plan_answer(Goal { ..first_two, wish: :heard }, network_of(sky, [(0, 1)]))
  expect not can_plan_answer(first_two, network_of(sky, []))
  expect Plan { goal: first_two, leg: :answer }.message(network_of(sky, [])) is none
}

// The greeting gets to star 2 in 400 directly, and in 800 by way of the relay.
test "of two misses, the nearer counts, and the earlier on a tie" {
  (dusk, nearest) = each((699, 400), (700, 400), (701, 800))
  (greeter, relay) = each((0, 1), (1, 0))
  var sky = [star_at(0, 0), star_at(0, 300), star_at(400, 0, dawn: 500, dusk: dusk)]
  sky.swap(0, greeter)
  network = network_of(sky, [(greeter, 2), (greeter, relay), (relay, 2)])
  plan = Plan { goal: Goal { wish: :heard, pair: Pair { greeter, hearer: 2 } } }
  expect standings(plan, network)[2] is some(:misses(flight)) and flight.arrives == nearest
}
