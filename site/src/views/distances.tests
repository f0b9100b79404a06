// Where the distances from a chosen star really are, in Chromium.
import random
import test_tabs { BoundingBox, BrowserTab, css, open_blank_tab, open_tab }
import ../player {
  distances, hold_star, lengths, link, open_with_links, open_with_solution, point_at_star,
  twenty_places, window_sizes,
}
import ../rules/chapters { chapters }
import ../rules/samples { attempt_at }
import ../sizes { star_radius }
import ./boxes { boxes_in, in_the_way }

with test_tabs

test "on a phone, no number hides a distance, and a tap on its figures links its star" {
  tab = open_blank_tab()
  tab.add_touch_screen()
  tab.resize(390, 844)
  tab.visit("/?chapter=9")
  for star in ["Lantern", "Tern", "Ember"] { link(tab, "Halcyon", star) }
  numbers = tab.bounding_boxes(css(".length"))
  tab.tap("Tern")
  expect tab.bounding_boxes(css(".length")) == numbers
  expect distances(tab) == [
    "Lantern: 231 years", "Halcyon: 524 years", "Marrow: 553 years", "Ember: 355 years",
    "Nacre: 395 years", "Vesper: 640 years",
  ]
  expect in_the_way(tab, :distances) == []
  tab.finger_down(css(".distance", text: "231 years"), 16.0, 10.0)
  tab.finger_up()
  expect lengths(tab) == ["303", "524", "663", "231"]
}

test "on a laptop, no number hides a distance in the last chapter, whichever star is chosen" {
  (width, height) = each((1024, 700), (1366, 768))
  solution = chapters[9].puzzle.solution
  tab = open_with_solution(:chapter(10))
  tab.resize(width, height)
  tab.click("Marrow")
  expect distances(tab).has("Ember: 445 years") and lengths(tab).has("774")
  for star in solution.stars {
    tab.press("escape")
    tab.click(star.name.title)
    expect distances(tab).size == 7 and in_the_way(tab, :distances) == []
  }
}

test "on a narrow phone, distances and years keep off each other" {
  (sky, star, figures): (Int, Text, List<Text>) = each(
    (38, "Vesper", ["Marrow: 648 years"]),
    (57, "Halcyon", ["Quill: 323 years", "Sable: 282 years"]),
    (158, "Nacre", ["Vesper: 735 years"]),
  )

  tab = open_tab("/?sky={sky}")
  tab.resize(320, 640)
  tab.click(star)
  expect figures.all(figure => distances(tab).has(figure))
  expect in_the_way(tab, :distances) == []
}

test "a drag that ends on a distance links its star, though another is nearer" {
  tab = open_tab("/?sky=158")
  tab.resize(320, 900)
  hold_star(tab, "Nacre")
  point_at_star(tab, "Sable")

  // This end of Tern's distance is nearer to Lantern.
  distance = css(".distance", text: "943 years")
  tab.point_at(distance, 8.0, 10.0)
  tab.pointer_up()
  expect lengths(tab) == ["943"]
}

fn grown(box: BoundingBox) -> BoundingBox {
  BoundingBox { x: box.x - 2.0, y: box.y - 2.0, width: box.width + 4.0, height: box.height + 4.0 }
}

// Each distance sits squarely on top of its own star, or a line runs from that star to it.
fn are_tied_to_their_stars(tab: BrowserTab) -> Bool {
  (stars, boxes) =
    (tab.bounding_boxes(css(".star:has(.distance)")), tab.bounding_boxes(css(".distance")))
  tethers = css(".tether")
  lines = if tab.count(tethers) == 0 { [] } else { tab.bounding_boxes(tethers).map(grown) }
  for at, box in boxes {
    middle = BoundingBox {
      x: stars[at].x + star_radius,
      y: stars[at].y + star_radius,
      width: 0.1,
      height: 0.1,
    }

    is_on_top = (box.x + box.width / 2.0).is_near(middle.x, 1.0)
      and (box.y + box.height).is_near(stars[at].y, 3.0)
    is_tied = lines.any(line => line.overlaps(middle) and line.overlaps(box))
    if not is_on_top and not is_tied { return false }
  }

  true
}

test "whatever is drawn and chosen, every distance is clear and its own star's, and no number moves" {
  set_time_limit(120s)
  at = each(0..twenty_places.size)
  var rng = random.new(at + 1)
  solution = twenty_places[at].contents().puzzle.solution
  links = attempt_at(solution, edit rng).links
  tab = open_with_links(twenty_places[at], links)
  for (width, height) in [(320, 640), window_sizes[rng.below(window_sizes.size)]] {
    tab.resize(width, height)
    numbers = boxes_in(tab, ".chart", ".length")
    for star in solution.stars {
      tab.press_in(star.name.title, "enter")
      expect (width, star.name, in_the_way(tab, :distances)) == (width, star.name, [])
      expect distances(tab).size == solution.stars.size - 1 and are_tied_to_their_stars(tab)
      expect boxes_in(tab, ".chart", ".length") == numbers
      tab.press("escape")
    }
  }
}
