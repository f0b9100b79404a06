import random
import ./conversation { Pair }
import ./network { network_of }
import ./puzzle { Wish }
import ./relay { SmallSky, year_by_year }
import ./samples { attempt_at, two_random_puzzles }
import ./stars { star_at }

const first_two = Goal { wish: :answered, pair: Pair { greeter: 0, hearer: 1 } }

fn standings(plan: Plan, network: Network) -> List<Standing?> {
  message = plan.message(network) else panic("the plan has no message")
  List.filled_by(network.stars.size, star => standing_at(network, message, star))
}

test "each star sends a message, hears it, misses it or never meets it" {
  sky = [star_at(0, 0, dusk: 500), star_at(300, 0), star_at(0, 400)]
  network = network_of(sky, [(0, 1)])
  expect standings(Plan { goal: first_two }, network) == [Standing.sends(0), :hears(300), none]
  late = Flight { from: 1, to: 0, leaves: 300, arrives: 600, fate: :too_late }
  expect standings(Plan { goal: first_two, leg: :answer }, network)
    == [Standing.misses(late), :sends(300), none]
}

test "there's an answer to plan only if the goal asks for one, and the greeting is heard" {
  sky = [star_at(0, 0), star_at(300, 0)]
  expect can_plan_answer(first_two, network_of(sky, [(0, 1)]))
  expect not can_plan_answer(Goal { ..first_two, wish: :heard }, network_of(sky, [(0, 1)]))
  expect not can_plan_answer(first_two, network_of(sky, []))
  expect Plan { goal: first_two, leg: :answer }.message(network_of(sky, [])) is none
}

// The greeting gets to star 2 in 400 directly, and in 800 by way of the relay.
test "of two misses, the nearer counts, and the earlier on a tie" {
  (dusk, nearest) = each((699, 400), (700, 400), (701, 800))
  (greeter, relay) = each((0, 1), (1, 0))
  var sky = [star_at(0, 0), star_at(0, 300), star_at(400, 0, dawn: 500, dusk: dusk)]
  sky.swap(0, greeter)
  network = network_of(sky, [(greeter, 2), (greeter, relay), (relay, 2)])
  plan = Plan { goal: Goal { wish: :heard, pair: Pair { greeter, hearer: 2 } } }
  expect standings(plan, network)[2] is some(:misses(flight)) and flight.arrives == nearest
}

test "a star has it already if it hears in the very year that the new link would bring it" {
  sky = [star_at(0, 0), star_at(each(100, 500), 0), star_at(300, 0), star_at(600, 0)]
  network = network_of(sky, [(0, 1), (0, 2), (each(1, 2), 3)], links_left: 1)
  from = if network.joins(1, 3) { 2 } else { 1 }
  expect Plan { goal: first_two }.forecast(network, from, 3) == :has_it_already
}

test "a link that comes too early is lost, even at a star that hears later by another way" {
  sky = [star_at(0, 0), star_at(0, 300), star_at(400, 0, dawn: 500)]
  expect Plan { goal: first_two }.forecast(network_of(sky, [(0, 1), (1, 2)], links_left: 1), 0, 2)
    == :flies(Flight { from: 0, to: 2, leaves: 0, arrives: 400, fate: :too_early })
}

// Star 1 hears the greeting in 400 + 500, and would in 300 by a direct link.
test "a link that hastens the greeting hastens the answer" {
  answer = Plan { goal: first_two, leg: :answer }
  sky = [star_at(0, 0), star_at(300, 0), star_at(0, 400)]
  expect answer.forecast(network_of(sky, [(0, 2), (2, 1)], links_left: 1), 1, 0)
    == :flies(Flight { from: 1, to: 0, leaves: 300, arrives: 600, fate: :heard })
}

// Both ways to star 3 take 600 years, and the newest link is the last leg of one of them.
test "a star doesn't have it already by the link that would be replaced" {
  sky = [star_at(0, 0), star_at(100, 0), star_at(300, 0), star_at(600, 0)]
  network = network_of(sky, [(0, 1), (0, 2), (1, 3)])
  expect Plan { goal: first_two }.forecast(network, 2, 3)
    == :flies(Flight { from: 2, to: 3, leaves: 300, arrives: 600, fate: :heard })
}

// The model. It draws the link by hand, and steps through the years with it and without it.
fn pairs_kept(network: Network) -> List<(Int, Int)> {
  var pairs = network.links.map(it => (Int(it.a), Int(it.b)))
  if pairs.size == network.budget { _ = pairs.pop() }
  pairs
}

fn with_link(network: Network, one: Size, other: Size) -> Network {
  network_of(network.stars, pairs_kept(network) + [(one, other)])
}

fn greeting_years(network: Network, pair: Pair) -> List<Int?> {
  year_by_year(network, pair.greeter, network.stars[pair.greeter].dawn)
}

fn modeled_forecast(plan: Plan, network: Network, from: Size, to: Size) -> Forecast {
  (pair, drawn) = (plan.goal.pair, with_link(network, from, to))
  (sender, sent) = if plan.leg == :greeting {
    (pair.greeter, Int(network.stars[pair.greeter].dawn))
  } else {
    (pair.hearer, greeting_years(drawn, pair)[pair.hearer] else return :never_sent)
  }

  with_it = year_by_year(drawn, sender, sent)
  without = year_by_year(network_of(network.stars, pairs_kept(network)), sender, sent)
  leaves = with_it[from] else return :never_sent
  arrives = leaves + network.delay(from, to)
  if without[to] is some(year) and year <= arrives { return :has_it_already }
  lost: Fate = if arrives < network.stars[to].dawn { :too_early } else { :too_late }
  :flies(Flight {
    from,
    to,
    leaves,
    arrives,
    fate: if with_it[to] == arrives { :heard } else { lost },
  })
}

fn is_met_year_by_year(goal: Goal, network: Network) -> Bool {
  heard = greeting_years(network, goal.pair)[goal.pair.hearer] else return goal.wish == :unheard
  if goal.wish != :answered { return goal.wish == :heard }
  year_by_year(network, goal.pair.hearer, heard)[goal.pair.greeter] is not none
}

// These links are tried with one left to draw, and with none.
fn compare_with_model(goals: [Goal], network: Network, from: Size) {
  for budget in max(network.links.size, 1)..=network.links.size + 1 {
    compare_each_link(goals, Network(network.stars, budget).with_links(network.links), from)
  }
}

fn compare_each_link(goals: [Goal], network: Network, from: Size) {
  for to in 0..network.stars.size {
    if to == from or network.joins(from, to) { continue }
    drawn = with_link(network, from, to)
    expect spoiled_by(goals, network, from, to)
      == goals.filter(it => is_met_year_by_year(it, network) and not is_met_year_by_year(it, drawn))
    for goal in goals {
      for leg in Leg.all {
        plan = Plan { goal, leg }
        expect plan.forecast(network, from, to) == modeled_forecast(plan, network, from, to)
      }
    }
  }
}

test "a link does what was forecast, and spoils what was warned of, year by year" (sky: SmallSky) {
  goals = Wish.all.map(wish => Goal { ..first_two, wish })
  for from in 0..6 { compare_with_model(goals, sky.network(), from) }
}

test "so it does in attempts at a chapter and a made-up sky" (seed: Int) {
  var rng = random.new(seed)
  for puzzle in two_random_puzzles(edit rng) {
    network = attempt_at(puzzle.solution, edit rng)
    compare_with_model(puzzle.goals, network, rng.below(network.stars.size))
  }
}
