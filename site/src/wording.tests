import ./rules/cast { Name }
import ./rules/chapters { chapters }
import ./rules/conversation { Pair }
import ./rules/network { network_of }
import ./rules/samples { links_in_chapter }
import ./rules/stars { star_at }

fn first_outcome(chapter: Int, links: [(Name, Name)]) -> Outcome {
  puzzle = chapters[chapter - 1].puzzle
  outcome_of(puzzle.goals[0], puzzle.with_links(links_in_chapter(chapter, links)))
}

// In chapter 4, Vesper wants an answer from Marrow.
test "a greeting that isn't heard says where it went wrong" {
  expect first_outcome(4, [(:vesper, :marrow)]).reason
    == "The greeting reached Marrow 110 years too early, in 690."
  expect first_outcome(4, [(:vesper, :quill), (:quill, :marrow)]).reason
    == "The greeting reached Marrow 116 years too late, in 1116."
  expect first_outcome(4, [(:vesper, :tern), (:tern, :marrow)]).reason
    == "The greeting never got to Marrow. It was lost at Tern 69 years too early, in 231."
  expect first_outcome(4, [(:vesper, :ember)])
    == Outcome { is_met: false, year: none, reason: "The greeting never got to Marrow." }
}

test "of two misses, the nearer is given" {
  expect first_outcome(4, [(:vesper, :quill), (:quill, :marrow), (:vesper, :marrow)]).reason
    .contains("110 years too early")
}

// From star 0, star 2 is 400 years away directly, and 800 by way of star 1. Star 3 has no link.
fn reason_in_a_loop(dusk: Int, hearer: Size) -> Text {
  sky = [star_at(0, 0), star_at(0, 300), star_at(400, 0, dawn: 700, dusk: dusk), star_at(900, 0)]
  goal = Goal { wish: :heard, pair: Pair { greeter: 0, hearer } }
  outcome_of(goal, network_of(sky, [(0, 1), (0, 2), (1, 2)])).reason
}

test "the nearer miss is given even if it's the later one" {
  expect reason_in_a_loop(799, 2) == "The greeting reached Ember 1 year too late, in 800."
}

test "of two losses on the way, the later is given" {
  expect first_outcome(4, [(:vesper, :tern), (:vesper, :ember), (:ember, :quill)]).reason
    == "The greeting never got to Marrow. It was lost at Quill 23 years too late, in 823."
}

test "a greeting isn't said to be lost at a star that heard it by another way" {
  expect reason_in_a_loop(800, 3) == "The greeting never got to Ember."
}

test "a greeting that's heard doesn't meet a goal that needs an answer" {
  expect first_outcome(4, [(:vesper, :ember), (:ember, :marrow)]) == Outcome {
    is_met: false,
    year: none,
    reason: "Heard in 833. The answer never got to Vesper. It was lost at Ember 829 years too late, in 1329.",
  }

  expect first_outcome(4, [(:vesper, :ember), (:ember, :marrow), (:vesper, :marrow)])
    == Outcome { is_met: true, year: 1523, reason: "Heard in 833. The answer came in 1523." }
}

test "a route names its relays in order" {
  links: List<(Name, Name)> = [
    (:tern, :ember), (:ember, :nacre), (:nacre, :lantern), (:lantern, :halcyon),
  ]
  expect first_outcome(5, links) == Outcome {
    is_met: true,
    year: 1205,
    reason: "Heard in 1205, by way of Ember, Nacre and Lantern.",
  }
}
