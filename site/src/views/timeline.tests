import test_tabs { BrowserTab, css, open_blank_tab, open_tab }
import ../player { link, number_in, open_chapter, open_with_solution, year }
import ./boxes { map_and_timeline }

with test_tabs

// The third chapter has 2800 years, and its rows are Lantern, Halcyon, Tern and Nacre. This reads a
// line back as its first year and row, and its last year and row.
fn line_of(tab: BrowserTab, selector: Str) -> List<Int> {
  years = ["x1", "x2"].map(name => 28.0 * number_in(tab, css(selector), name))
  rows = ["y1", "y2"].map(name => number_in(tab, css(selector), name) / 25.0 - 0.5)
  [years[0], rows[0], years[1], rows[1]].map(number => number.round().to_int_clamped())
}

test "each star's bar covers the years that it listens" {
  tab = open_tab("/?chapter=3")
  expect tab.texts(css(".names span")) == ["Lantern", "Halcyon", "Tern", "Nacre"]
  expect tab.texts(css(".plot text")) == ["0", "500", "1000", "1500", "2000", "2500"]
  expect line_of(tab, ".span[stroke='#f5e27a']") == [0, 0, 2200, 0]
  expect line_of(tab, ".span[stroke='#f3a9ec']") == [900, 3, 1500, 3]
}

test "choosing a star shows where its greeting would land by a direct link" {
  tab = open_tab("/?chapter=3")
  tab.click("Halcyon")
  expect line_of(tab, ".reach:last-of-type") == [300, 1, 646, 3]
  expect tab.count(css(".landing")) == 3 and tab.count(css(".landing.lost")) == 1
}

test "dragging the year draws a detour as far as it has got" {
  tab = open_tab("/?chapter=3")
  expect tab.is_disabled("Year")
  link(tab, "Lantern", "Halcyon")
  link(tab, "Halcyon", "Nacre")
  tab.type("Year", "800")
  expect year(tab) == 800 and line_of(tab, ".journey") == [0, 0, 800, 1]
  expect line_of(tab, ".now")[0] == 800 and tab.count(css(".landing")) == 0
  tab.type("Year", "1200")
  expect line_of(tab, "g:last-of-type > .journey") == [823, 1, 1169, 3]
  expect tab.count(css(".landing")) == 2 and tab.count(css(".lost")) == 0
}

test "a greeting that's too early lands short of the bar" {
  tab = open_tab("/?chapter=3")
  link(tab, "Lantern", "Nacre")
  tab.click("Skip to the end")
  expect line_of(tab, ".journey") == [0, 0, 777, 3]
  expect tab.count(css(".landing.lost")) == 1 and tab.count(css(".cross")) == 1
}

test "a direct link's landing is marked as lost just if it's off the bar" {
  // Ember's greeting would be too early for Marrow, in time for Vesper and Quill, and late for
  // Tern.
  tab = open_tab("/?chapter=4")
  tab.press_in("Ember", "enter")
  expect tab.count(css(".landing")) == 4
  expect [1, 2, 3, 4].map(at => tab.count(css(".landing.lost:nth-of-type({at})"))) == [0, 0, 1, 1]
}

// Vesper's greeting is heard by Quill in 793, and gets to Marrow in 1116.
test "a greeting that's too late is marked as lost, in the year that it lands" {
  tab = open_chapter(4, [(:vesper, :quill), (:quill, :marrow)])
  tab.type("Year", "1115")
  expect tab.count(css(".landing")) == 1 and tab.count(css(".landing.lost, .cross")) == 0
  tab.type("Year", "1116")
  expect tab.count(css(".landing.lost")) == 1 and tab.count(css(".cross")) == 1
}

// The third chapter on a phone, scrolled down to its timeline.
fn on_a_phone() -> BrowserTab {
  tab = open_blank_tab()
  tab.add_touch_screen()
  tab.resize(390, 700)
  tab.visit("/?chapter=3")
  link(tab, "Lantern", "Halcyon")
  tab.focus("Year")
  tab
}

test "a finger that scrolls the page from the timeline leaves the ages alone" {
  tab = on_a_phone()
  top = tab.bounding_box(css("h1")).y
  tab.finger_down("Year", 200.0, 50.0)
  tab.finger_move("Year", 200.0, 150.0)
  tab.finger_up()
  expect tab.count(css(".year")) == 0
  expect tab.bounding_box(css("h1")).y > top
}

test "a finger that taps the timeline, or slides along it, goes to the year under it" {
  tab = on_a_phone()
  width = tab.bounding_box("Year").width
  tab.finger_down("Year", 0.25 * width, 30.0)
  slides = each(false, true)
  if slides {
    tab.finger_move("Year", 0.75 * width, 30.0)
    expect (year(tab) - 2100).abs() <= 20
  }

  tab.finger_up()
  expect (year(tab) - if slides { 2100 } else { 700 }).abs() <= 20

  // The keys aren't held back by the touch before them.
  tab.press_in("Year", "end")
  expect year(tab) == 2800
}

test "a mouse moves the year as soon as it's pressed, and as it's dragged" {
  tab = open_chapter(3, [(:lantern, :halcyon)])
  width = tab.bounding_box("Year").width
  tab.point_at("Year", 0.25 * width, 30.0)
  tab.pointer_down()
  expect (year(tab) - 700).abs() <= 20
  tab.point_at("Year", 0.75 * width, 30.0)
  expect (year(tab) - 2100).abs() <= 20
}

test "on a phone, the timeline stays put as the goals fill in" {
  tab = open_with_solution(:chapter(9))
  tab.resize(360, 740)
  before = map_and_timeline(tab)
  for year in [1, 900, 1800, 2000, 2700] {
    tab.type("Year", "{year}")
    expect map_and_timeline(tab) == before
  }
}

// In sky 1650, three stars wake in the year 0, which makes one of the longest captions.
test "in one column, nothing that the page says moves the map or the timeline" {
  set_time_limit(120s)
  tab = open_with_solution(:uncharted(1650))
  tab.resize(each(280, 320, 360, 640, 641, 900), 740)
  before = map_and_timeline(tab)
  for year in [1, 0, 500, 1000, 1500] {
    tab.type("Year", "{year}")
    expect map_and_timeline(tab) == before
  }

  for control in [
    css("li:first-child > .goal"),
    css(".entry:first-child button"),
    "Skip to the end",
    "Replay",
    "Pause",
    css(".length:last-child"),
    "Skip to the end",
    "Try again",
    "Hint",
    "Quill",
    "Clear the links",
  ] {
    tab.press_in(control, "enter")
    expect map_and_timeline(tab) == before
  }
}

test "on a phone, a long caption shows in full, and the verdict and goals are next to the timeline" {
  tab = open_with_solution(:uncharted(1650))
  tab.resize(320, 740)
  tab.click("Skip to the end")
  tab.type("Year", "0")
  (caption, words) = (tab.bounding_box(css(".caption")), tab.bounding_box(css(".caption q")))
  expect words.y + words.height <= caption.y + caption.height

  // All three fit on one screen.
  boxes = tab.bounding_boxes(css(".timeline, .verdict, .goals"))
  expect boxes.size == 3
    and boxes.all(one => boxes.all(other => one.y + one.height - other.y < 740.0))
}
