test "every number makes a sky that takes some thought" (number: Int) {
  puzzle = uncharted(number)
  stars = puzzle.solution.stars
  expect 5 <= stars.size <= 7 and Set.of(stars.map(star => star.name)).size == stars.size
  expect stars[0].dawn == 0 and stars.all(star => star.dawn % 100 == 0 and star.dusk % 100 == 0)
  expect puzzle.goals.size == 3 and puzzle.solution.links_left() == 0

  // The first goal can't be met directly.
  detour = puzzle.goals[0]
  expect not detour.is_met(puzzle.with_links([detour.pair.direct_link()]))
}

test "a number always makes the same sky, and the next makes another" {
  expect uncharted(7) == uncharted(7) and uncharted(7) != uncharted(8)
}
