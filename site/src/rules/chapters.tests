import ./network { Network }
import ./puzzle { meets_all }
import ./samples { every_link }

// Counts the ways to meet the goals by adding `count` links from `choices` to the network.
fn count_solutions(goals: [Goal], network: Network, choices: [Link], count: Int) -> Int {
  if count == 0 {
    return if meets_all(goals, network) { 1 } else { 0 }
  }

  var solutions = 0
  for at, link in choices {
    larger = network.with_links(network.links + [link])
    solutions += count_solutions(goals, larger, choices[at + 1..], count - 1)
  }

  solutions
}

test "each chapter's stars have their own names, and listen for whole centuries" {
  sky = chapters[each(0..chapters.size)].puzzle.solution.stars
  expect Set.of(sky.map(star => star.name)).size == sky.size
  expect sky.all(star => star.dawn % 100 == 0 and star.dusk % 100 == 0)
}

test "the first two stars are a century apart" {
  expect chapters[0].puzzle.solution.delay(0, 1) == 100
}

test "chapters 2 to 8 have one solution each, with no link to spare" {
  puzzle = chapters[each(1..8)].puzzle
  empty = puzzle.with_links([])
  choices = every_link(empty.stars.size)
  expect count_solutions(puzzle.goals, empty, choices, empty.budget) == 1

  // A further link can spoil a solution, so each smaller count has to be tried.
  for count in 0..empty.budget {
    expect count_solutions(puzzle.goals, empty, choices, count) == 0
  }
}

test "from chapter 2 on, it's not enough to link each goal's stars directly" {
  puzzle = chapters[each(1..chapters.size)].puzzle
  direct = puzzle.goals.filter(goal => goal.wish != :unheard).map(goal => goal.pair.direct_link())
  expect not meets_all(puzzle.goals, puzzle.with_links(direct))
}

// Saved links name a chapter by its number, and its stars by their positions.
test "the chapters and their stars keep the order that saved links rely on" {
  expect chapters.map(it => it.puzzle.solution.stars.map(star => star.name.title).join(" ")) == [
    "Ember Vesper Quill",
    "Halcyon Quill Tern Marrow",
    "Lantern Halcyon Tern Nacre",
    "Vesper Quill Ember Tern Marrow",
    "Tern Ember Nacre Lantern Halcyon",
    "Lantern Marrow Sable Quill Nacre",
    "Ember Vesper Tern Lantern Marrow Halcyon",
    "Quill Vesper Sable Marrow Tern Lantern",
    "Lantern Halcyon Marrow Tern Ember Nacre Vesper",
    "Ember Halcyon Vesper Marrow Tern Lantern Quill Nacre",
  ]
}
