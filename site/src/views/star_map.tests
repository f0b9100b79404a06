import test_tabs { BoundingBox, BrowserTab, css, open_tab }
import ../layout/pixels { Pixel }
import ../player { lengths, link, number_in, open_chapter, open_with_solution, window_sizes }
import ../rules/cast { Name }
import ../rules/chapters { chapters }
import ../rules/uncharted { uncharted }
import ../sizes { narrowest_map, number_height, number_width, star_radius }
import ./boxes { in_the_way }

with test_tabs

fn middle_of(tab: BrowserTab, target: Str) -> Pixel { middle(tab.bounding_box(target)) }

fn middle(box: BoundingBox) -> Pixel {
  Pixel { x: box.x + box.width / 2.0, y: box.y + box.height / 2.0 }
}

// Where a point of the drawing is on the screen, given the attributes that hold it.
fn drawn_at(tab: BrowserTab, selector: Str, x: Str, y: Str) -> Pixel {
  chart = tab.bounding_box(css(".chart"))
  scale = chart.width / if chart.width < chart.height { 560.0 } else { 1000.0 }
  Pixel {
    x: chart.x + scale * number_in(tab, css(selector), x),
    y: chart.y + scale * number_in(tab, css(selector), y),
  }
}

fn linked_in_a_row() -> BrowserTab {
  tab = open_tab("/")
  link(tab, "Ember", "Vesper")
  link(tab, "Vesper", "Quill")
  tab
}

test "in any window, the map, its stars and its numbers have the sizes that the tests rely on" {
  tab = open_chapter(10, [(:ember, :halcyon)])
  for (width, height) in [(320, 640), (901, 300)] + window_sizes {
    tab.resize(width, height)
    (map, star) = (tab.bounding_box(css(".chart")), tab.bounding_box("Ember"))
    number = tab.bounding_box(css(".length"))
    expect map.width >= narrowest_map(map.width < map.height)
    expect (star.width, star.height) == (2.0 * star_radius, 2.0 * star_radius)
    expect (number.width, number.height) == (number_width, number_height)
  }
}

test "a link runs from star to star, with its length at its middle" {
  tab = linked_in_a_row()
  (vesper, quill) = (middle_of(tab, "Vesper"), middle_of(tab, "Quill"))
  expect drawn_at(tab, ".beam + .beam", "x1", "y1").distance_to(vesper) < 1.0
  expect drawn_at(tab, ".beam + .beam", "x2", "y2").distance_to(quill) < 1.0
  expect middle_of(tab, css(".length", text: "117")).distance_to(vesper.toward(quill, 0.5)) < 1.0
}

test "a star is lit in the first and last years that it listens" {
  tab = linked_in_a_row()
  for (year, dark) in [(99, 1), (100, 0), (300, 0), (301, 1)] {
    tab.type("Year", "{year}")
    expect tab.count(css(".star.unborn, .star.gone")) == dark
  }
}

test "every star is lit again in the year that the ages end, and only then" {
  tab = open_tab("/?chapter=1")
  link(tab, "Ember", "Vesper")
  for (year, lit) in [
    (500, "Quill"), (501, ""), (599, ""), (600, "Ember Vesper Quill"), (599, ""),
  ] {
    tab.type("Year", "{year}")
    expect tab.texts(css(".star:not(.unborn, .gone) .name")).join(" ") == lit
  }
}

test "a message keeps its speaker's color when it's relayed, and only an answer is dotted" {
  tab = linked_in_a_row()
  tab.type("Year", "150")
  (ember, vesper, quill) =
    (middle_of(tab, "Ember"), middle_of(tab, "Vesper"), middle_of(tab, "Quill"))

  // A message keeps a few pixels to one side of its link.
  (greeting, answer) = ("g:not(.answer):has(> .comet)", "g.answer:has(> .comet)")
  expect drawn_at(tab, "{greeting} .comet", "cx", "cy")
      .distance_to(vesper.toward(quill, 50.0 / 117.0))
    < 5.0
  expect drawn_at(tab, "{answer} .comet", "cx", "cy").distance_to(vesper.toward(ember, 0.5)) < 5.0
  expect tab.attribute(css(greeting), "style") == "color: rgb(255, 184, 107);"
  expect tab.attribute(css(answer), "style") == "color: rgb(185, 164, 255);"
  expect tab.count(css(".answer .journey")) == 1 and tab.count(css(".journey")) == 3
}

test "messages that no goal is about are drawn small" {
  tab = linked_in_a_row()

  // Vesper's greeting is on its way to both of the others, and Ember's is the only one for a goal.
  tab.type("Year", "50")
  expect tab.count(css(".murmur")) == 2 and tab.count(css(".murmur[fill='#b9a4ff']")) == 2
  expect tab.count(css(".comet")) == 1
}

// Ember's greeting gets to Vesper in 100.
test "no answer or relay is drawn, on the map or the timeline, before the greeting has arrived" {
  tab = open_chapter(1, [(:ember, :vesper), (:vesper, :quill)])
  tab.type("Year", "99")
  expect tab.count(css(".answer")) == 0
  expect tab.count(css(".trail")) == 1 and tab.count(css(".journey")) == 1
  tab.type("Year", "100")
  expect tab.count(css(".answer .comet")) == 1 and tab.count(css(".answer .journey")) == 1
  expect tab.count(css(".trail")) == 3 and tab.count(css(".journey")) == 3
}

test "on a phone, the last two chapters' numbers hide nothing, and each removes its own link" {
  (chapter, width, height, number) = each((10, 390, 800, "220"), (9, 360, 740, "354"))
  tab = open_with_solution(:chapter(chapter))
  tab.resize(width, height)
  expect in_the_way(tab, :numbers) == []
  others = lengths(tab).filter(it => it != number)
  tab.click(css(".length", text: number))
  expect lengths(tab) == others
}

// This walks along the line, and so shares nothing with the code's own geometry.
fn gap_to(point: Pixel, start: Pixel, end: Pixel) -> F64 {
  gaps = List.filled_by(1001, step => start.toward(end, F64(step) / 1000.0).distance_to(point))
  gaps.min() else panic("there's always a step")
}

test "in any window, a solution's numbers hide nothing, and each is on its own link" {
  set_time_limit(120s)
  chapter = each(1..=chapters.size)
  links = chapters[chapter - 1].puzzle.solution.links
  tab = open_with_solution(:chapter(chapter))
  for (width, height) in window_sizes {
    tab.resize(width, height)
    expect (width, in_the_way(tab, :numbers)) == (width, [])
    stars = tab.bounding_boxes(css(".star")).map(middle)
    for at, box in tab.bounding_boxes(css(".length")) {
      // Its own link runs through it, and every other is well further off.
      gaps = links.map(it => gap_to(middle(box), stars[it.a], stars[it.b]))
      expect gaps[at] < box.height / 2.0 and gaps.count(gap => gap < gaps[at] + 8.0) == 1
    }
  }
}

test "a number with no room on its link is tied to it by a stem, and still removes it" {
  links = uncharted(198).solution.links
  tab = open_with_solution(:uncharted(198))
  tab.resize(320, 740)
  expect in_the_way(tab, :numbers) == [] and tab.count(css(".stem")) == 1
  (foot, tip) = (drawn_at(tab, ".stem", "x1", "y1"), drawn_at(tab, ".stem", "x2", "y2"))
  numbers = tab.bounding_boxes(css(".length")).map(middle)
  at = numbers.find_where(it => it.distance_to(tip) < 1.0) else panic("the stem has no number")
  stars = tab.bounding_boxes(css(".star")).map(middle)
  expect gap_to(foot, stars[links[at].a], stars[links[at].b]) < 1.0

  var left = lengths(tab)
  tab.click(css(".length", text: left.remove(at)))
  expect lengths(tab) == left and tab.count(css(".stem")) == 0
}

// In each of these, a greeting is lost at a star that it comes to from below.
test "the cross that marks a loss isn't hidden by lettering or a number" {
  (chapter, pair, width): (Int, (Name, Name), Int) = each(
    (5, (:tern, :halcyon), 360),
    (10, (:halcyon, :lantern), 360),
    (7, (:tern, :marrow), 360),
    (4, (:vesper, :tern), 1280),
  )

  tab = open_chapter(chapter, [pair])
  tab.resize(width, 740)
  tab.click("Skip to the end")
  covers = tab.bounding_boxes(css(".star .name, .years, .length"))
  for cross in tab.bounding_boxes(css(".cross")) {
    expect not covers.any(cover => cover.overlaps(cross))
  }
}
