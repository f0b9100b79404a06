import codec
import sha256

test "every number makes a sky that takes some thought" (number: Int) {
  puzzle = uncharted(number)
  stars = puzzle.solution.stars
  expect 5 <= stars.size <= 7 and Set.of(stars.map(star => star.name)).size == stars.size
  expect stars[0].dawn == 0 and stars.all(star => star.dawn % 100 == 0 and star.dusk % 100 == 0)
  expect puzzle.goals.size == 3 and puzzle.solution.links_left() == 0

  // The first goal can't be met directly.
  detour = puzzle.goals[0]
  expect not detour.is_met(puzzle.with_links([detour.pair.direct_link()]))
}

test "a number always makes the same sky, and the next makes another" {
  expect uncharted(7) == uncharted(7) and uncharted(7) != uncharted(8)
}

// All that makes a sky the same to a player. The order of the stars counts, since saved links name
// them by their positions. The solution doesn't, since any would do for a hint.
fn describe(number: Int) -> List<Text> {
  puzzle = uncharted(number)
  stars = puzzle.solution.stars
  stars.map(star => "{star.name.title} at {star.x},{star.y} in {star.dawn}-{star.dusk}")
    + puzzle.goals.map(goal => {
      "{stars[goal.pair.greeter].name.title} {goal.wish.name} {stars[goal.pair.hearer].name.title}"
    })
    + ["{puzzle.solution.budget} links"]
}

fn fingerprint(numbers: [Int]) -> Text {
  codec.hex(sha256.sha256(numbers.flat_map(describe).join("\n"))[..8])
}

// People have shared these addresses, and saved links for them. So if one of the next two tests
// fails, don't record a new answer. Give the new kind of sky another kind of address.
test "sky 7 is the one that was first published" {
  expect describe(7) == [
    "Halcyon at 220,260 in 0-200",
    "Vesper at 540,40 in 300-2400",
    "Quill at 830,190 in 600-1900",
    "Tern at 90,30 in 1300-1700",
    "Lantern at 490,270 in 1800-2300",
    "Halcyon heard Lantern",
    "Halcyon heard Tern",
    "Vesper answered Tern",
    "5 links",
  ]
}

// It takes many skies to notice a change that only a few of them show.
test "skies from all over the range are the ones that were first published" {
  expect fingerprint(List.filled_by(300, at => at)) == "f156b429a3248e1c"
  expect fingerprint(List.filled_by(300, at => 999_999 - 3331 * at)) == "5915ed64eaa77d9b"
  expect fingerprint(List.filled_by(63, at => Int.max_value() >> at)) == "4425040b8c2c8008"
}
