import random
import test_tabs { css, open_tab }
import ./layout/ruler { Ruler }
import ./player { NoRuler, link, open_chapter, open_with_solution }
import ./rules/conversation { exchanges_year_by_year, who_heard_whom }
import ./rules/samples { attempt_at, two_random_puzzles }
import ./rules/uncharted { uncharted }
import ./signals { featured }

test "the caption tells the story of the goals, a year at a time" with test_tabs {
  tab = open_tab("/?chapter=4")
  link(tab, "Vesper", "Ember")
  link(tab, "Ember", "Marrow")
  for (year, caption) in [
    (336, "Vesper wakes, and calls out. We have a song with a part missing."),
    (337, "Ember passes on Vesper's greeting."),
    (833, "Marrow hears Vesper's greeting. We have a song with a part missing."),
    (1329, "Marrow's answer reaches Ember 829 years too late."),
  ] {
    tab.type("Year", "{year}")
    expect tab.texts(css(".caption")) == [caption]
  }

  link(tab, "Vesper", "Marrow")
  tab.type("Year", "1523")
  expect tab.texts(css(".caption")) == ["Vesper hears Marrow's answer. We felt that in our bones."]
  tab.click("Skip to the end")
  expect tab.has_text(css(".caption"), "The ages are over, with 1 of 1 goal met.")
}

// In chapter 6, Lantern and Marrow wake in the year 0, and Nacre in 1200.
test "the caption keeps to the year that's shown, even when looking back from the end"
    with test_tabs {
  tab = open_chapter(6, [(:lantern, :sable)])
  if each(false, true) { tab.click("Skip to the end") }
  tab.type("Year", "1199")
  expect tab.texts(css(".caption")) == ["Lantern's greeting reaches Sable 201 years too early."]
  tab.type("Year", "1200")
  expect tab.texts(css(".caption"))
    == ["Nacre wakes, and calls out. We have been meaning to write."]
}

test "a star at a dead end isn't said to pass anything on" with test_tabs {
  tab = open_tab("/?chapter=4")
  link(tab, "Vesper", "Ember")
  tab.type("Year", "337")
  expect tab.texts(css(".caption")) == ["Ember overhears Vesper's greeting."]
}

test "a star is said to hear a greeting or its answer just when it does" (seed: Int) {
  var rng = random.new(seed)
  for puzzle in two_random_puzzles(edit rng) {
    network = attempt_at(puzzle.solution, edit rng)

    // With a goal for every pair, each relay is also waiting for an answer of its own.
    goals = who_heard_whom(network).map(it => Goal { wish: :answered, pair: it.pair })
    var truths = List<(Int, Text)>()
    for it in exchanges_year_by_year(network) {
      (greeter, hearer) =
        (network.stars[it.greeter].name.title, network.stars[it.hearer].name.title)
      truths.push((it.heard, "{hearer} hears {greeter}'s greeting."))
      if it.answered is some(year) { truths.push((year, "{greeter} hears {hearer}'s answer.")) }
    }

    story = narrate(network.stars, goals, featured(network, goals))
    told = story.filter(line => line.text.contains(" hears ")).map(line => (line.year, line.text))
    expect told.sorted() == truths.sorted()
    expect story.map(line => line.year) == story.map(line => line.year).sorted()
  }
}

// Nacre's own greeting gets to Halcyon too early. The answer that it relays is to Quill's.
test "a star that relays someone else's answer isn't said to have got its own" with test_tabs {
  tab = open_tab("/?sky=911")
  link(tab, "Quill", "Nacre")
  link(tab, "Nacre", "Halcyon")
  tab.type("Year", "924")
  expect tab.texts(css(".caption")) == ["Nacre passes on Halcyon's answer."]
  tab.type("Year", "1408")
  expect tab.texts(css(".caption"))
    == ["Quill hears Halcyon's answer. You came in with the morning tide."]
}

// Tern's greeting and an answer of Ember's both get to Vesper in 1119.
test "a goal's hearing is told even if something else happens in that year" with test_tabs {
  tab = open_tab("/?sky=1520")
  link(tab, "Tern", "Lantern")
  link(tab, "Lantern", "Ember")
  link(tab, "Ember", "Vesper")
  link(tab, "Tern", "Vesper")
  tab.type("Year", "1119")
  expect tab.texts(css(".caption"))
    == ["Vesper hears Tern's greeting. Vesper passes on Ember's answer."]
}

test "two stars that wake together are both said to call out" with test_tabs {
  tab = open_chapter(6, [(:lantern, :sable)])
  tab.type("Year", "1")
  expect tab.texts(css(".caption")) == [
    "Lantern wakes, and calls out. Marrow wakes, and calls out. "
      + "We dug up, for once, and found the sky.",
  ]
}

test "the stars stay put when the caption tells two things at once" with test_tabs {
  tab = open_chapter(6, [(:lantern, :sable)])
  tab.resize(each(901, 1024, 1200), 700)
  before = tab.bounding_box("Sable")
  tab.type("Year", "1")
  expect tab.count(css(".caption span")) == 2 and tab.bounding_box("Sable") == before
}

// The first made-up sky from this number on whose solution has two events in one year.
fn sky_with_a_tie(from: Int) -> (Int, List<Line>) {
  var number = from
  loop {
    puzzle = uncharted(number)
    story = narrate(puzzle.solution.stars, puzzle.goals, featured(puzzle.solution, puzzle.goals))
    if Set.of(story.map(line => line.year)).size < story.size { return (number, story) }
    number += 1
  }
}

test "dragging through the years shows every line of the story, once and in its year" (from: u16)
    with test_tabs, Ruler = NoRuler {} {
  (number, story) = sky_with_a_tie(from)
  tab = open_with_solution(:uncharted(number))

  // The slider tells nothing until it has moved.
  tab.type("Year", "1")
  var shown = List<(Int, Text)>()
  for year in Set.of(story.map(line => line.year)) {
    tab.type("Year", "{year}")
    shown += tab.texts(css(".caption span")).map(text => (year, text))
  }

  expect shown == story.map(line => (line.year, line.text))
}
