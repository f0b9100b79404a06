// Where the notes really are, in Chromium.
import test_tabs { BoundingBox, css }
import ../player { hold_star, notes, open_chapter, open_with_solution, point_at_star }
import ../rules/chapters { chapters }
import ../sizes { star_radius }
import ./boxes { in_the_way, is_within }

with test_tabs

test "on a phone, the last chapter's notes all fit, and the map and the timeline stay put" {
  tab = open_chapter(10, [
    (:ember, :halcyon), (:vesper, :marrow), (:quill, :lantern), (:marrow, :tern), (:lantern, :tern),
    (:vesper, :halcyon),
  ])
  tab.resize(360, 740)
  tab.scroll_by(css("h1"), 0.0, tab.bounding_box(css(".plan-bar")).y)
  before = tab.bounding_boxes(css(".plan-bar, .chart, .timeline, .length"))
  expect before[..2].all(box => is_within(box, BoundingBox {
    x: 0.0,
    y: -1.0,
    width: 360.0,
    height: 740.0,
  }))

  tab.type("Planned goal", "Halcyon is heard by Nacre")
  tab.tap("Quill")
  expect notes(tab) == [
    "Ember: has it already",
    "Halcyon: has it already",
    "Vesper: has it already",
    "Marrow: has it already",
    "Tern: has it already",
    "Lantern: hears 2419",
    "Quill: hears 2639",
    "Nacre: 2910, in time",
  ]
  expect tab.count(css(".spoils")) == 0 and in_the_way(tab, :notes) == []
  expect tab.bounding_boxes(css(".plan-bar, .chart, .timeline, .length")) == before
}

test "on the smallest maps, no note of a solution is in the way, whichever star is chosen" {
  set_time_limit(120s)
  chapter = each(1..=chapters.size)
  puzzle = chapters[chapter - 1].puzzle
  tab = open_with_solution(:chapter(chapter))
  tab.click(css("li:first-child > .goal"))
  for (width, height) in [(360, 740), (901, 620)] {
    tab.resize(width, height)
    expect in_the_way(tab, :notes) == []
    for star in puzzle.solution.stars {
      tab.press_in(star.name.title, "enter")
      expect (width, star.name, in_the_way(tab, :notes)) == (width, star.name, [])
      tab.press("escape")
    }
  }
}

// The larger lettering of layout/tag_boxes.tests has no room for every note here.
test "on the narrowest phone, the notes fit among the most crowded links" {
  set_time_limit(120s)
  tab = open_chapter(10, [
    (:halcyon, :vesper), (:tern, :lantern), (:quill, :nacre), (:marrow, :tern), (:ember, :vesper),
    (:marrow, :quill), (:halcyon, :marrow),
  ])
  tab.resize(320, 640)
  for goal in tab.texts(css(".wish")) {
    tab.type("Planned goal", goal)
    for star in tab.texts(css(".star .name")) {
      tab.press_in(star, "enter")
      expect not notes(tab).is_empty()
      expect (goal, star, in_the_way(tab, :notes)) == (goal, star, [])
      tab.press("escape")
    }
  }
}

test "a note that's beside its star is tied to it, and a press or a drag on it links that star" {
  tab = open_chapter(10, [(:ember, :halcyon)])
  tab.resize(360, 740)
  tab.type("Planned goal", "Ember gets an answer from Halcyon")
  expect tab.count(css(".tether")) == 0
  hold_star(tab, "Ember")
  point_at_star(tab, "Quill")
  note = css(".star[aria-label=Nacre] .note")
  box = tab.bounding_box(note)
  expect box.x > tab.bounding_box("Nacre").x + 2.0 * star_radius and tab.count(css(".tether")) > 0
  if each(false, true) {
    tab.point_at(note, box.width - 2.0, box.height - 2.0)
    tab.pointer_up()
  } else {
    tab.point_at(css(".chart"), 10.0, 10.0)
    tab.pointer_up()
    tab.click("Ember")
    tab.click(note)
  }

  expect tab.is_visible("Remove the link of 521 years between Ember and Nacre")
}
