import test_tabs { css, open_blank_tab, open_tab, wait }
import ./player { do_as_hinted, lengths, link, solve_first_chapter }

with test_tabs

test "each chapter has an address, with its own stars and goals" {
  tab = open_tab("/")
  link(tab, "Ember", "Vesper")
  tab.click("Chapter 6: Do Not Disturb")
  expect tab.address() == "/?chapter=6" and tab.texts(css("h1")) == ["Do Not Disturb"]
  expect tab.count(css(".star")) == 5 and lengths(tab).is_empty()
  expect tab.texts(css(".wish"))
    == ["Marrow is heard by Nacre", "Lantern is heard by Quill", "Nacre is never heard by Sable"]
  tab.back()
  expect tab.texts(css(".wish")) == ["Ember gets an answer from Vesper", "Ember is heard by Quill"]
}

test "an address that names no real sky says so, saves nothing, and has a way back" {
  tab = open_tab(
    each(
      "/?sky=12.",
      "/?sky=12x",
      "/?sky=-1",
      "/?sky=99999999999999999999",
      "/?chapter=0",
      "/?chapter=11",
      "/?chapter=two",
      "/?sky=12x&chapter=3",
    )
  )
  expect tab.texts(css("h1")) == ["Nobody is listening here"] and tab.count(css(".chart")) == 0
  expect tab.stored(:local, "progress") is none
  tab.click("Back to the stars")
  expect tab.is_visible("Chapter 1 of 10") and tab.count(css(".chart")) == 1
}

const nobody = "Nobody is listening here"

// Each part of an address comes with the heading that it asks for, if it's given at all.
const sky_parts: List<(Text, Text?)> = [
  ("from=mail", none),
  ("sky=", none),
  ("sky=12", "Sky 12"),
  ("sky=012", "Sky 12"),
  ("sky=&sky=0", "Sky 0"),
  ("sky=12.", nobody),
  ("sky=-1", nobody),
  ("sky=%20", nobody),
  ("sky=%FF", nobody),
  ("sky=9223372036854775808", nobody),
]

const chapter_parts: List<(Text, Text?)> = [
  ("from=mail", none),
  ("chapter=", none),
  ("chapter=3", "Chapter 3 of 10"),
  ("chapter=&chapter=10", "Chapter 10 of 10"),
  ("chapter=99", nobody),
  ("chapter=3)", nobody),
]

test "an address's sky decides, or else its chapter, or else the player's progress" {
  set_time_limit(120s)
  (sky, by_sky) = each(sky_parts)
  tab = open_blank_tab()
  saved = `{"links":{"sky-12":[{"a":0,"b":1}]},"solved":["chapter-1"]}`
  tab.store(:local, "progress", saved)
  for (chapter, by_chapter) in chapter_parts {
    heading = by_sky else by_chapter else "Chapter 2 of 10"
    for address in ["/?{sky}&{chapter}", "/?{chapter}&{sky}"] {
      tab.visit(address)
      expect tab.is_visible(heading) and tab.count(css(".chart")) == Int(heading != nobody)
      expect tab.stored(:local, "progress") == saved
    }
  }
}

test "the first of two values counts, a fragment doesn't, and the title names the sky" {
  (address, heading) = each(
    ("/?sky=12&sky=13", "Sky 12"),
    ("/?chapter=3&chapter=4", "Chapter 3 of 10"),
    ("/?chapter=3#sky=12", "Chapter 3 of 10"),
  )

  tab = open_tab(address)
  expect tab.texts(css(".briefing .eyebrow")) == [heading]
  expect tab.title() == "{heading} · A Century to Say Hello"
}

test "the way back from a wrong address is to the first chapter that isn't solved by then" {
  tab = open_tab("/?sky=12.")
  tab.click("Back to the stars")
  solve_first_chapter(tab)
  tab.back()
  tab.click("Back to the stars")
  expect tab.is_visible("Chapter 2 of 10")
}

test "an unknown address has a way back" {
  tab = open_tab("/nowhere")
  tab.click("Back to the stars")
  expect tab.is_visible("Chapter 1 of 10")
}

test "a new sky has an address of its own, which gives a friend the same one" {
  tab = open_tab("/")
  tab.click("New sky")
  expect tab.texts(css("h1")) == ["An Uncharted Sky"]
  friend = open_tab(tab.address(), browser: "friend")
  expect friend.texts(css(".wish, .years")) == tab.texts(css(".wish, .years"))
  tab.click("New sky")
  expect friend.texts(css(".wish, .years")) != tab.texts(css(".wish, .years"))
}

// These are the skies of rules/uncharted.tests, as the page's own JavaScript makes them.
test "an address gives the sky that it always has, even one too large for a JavaScript number" {
  tab = open_tab("/?sky=7")
  expect tab.is_visible("Sky 7") and tab.is_visible("5 links left")
  expect tab.texts(css(".star .name")) == ["Halcyon", "Vesper", "Quill", "Tern", "Lantern"]
  expect tab.texts(css(".years")) == ["0–200", "300–2400", "600–1900", "1300–1700", "1800–2300"]
  expect tab.texts(css(".wish")) == [
    "Halcyon is heard by Lantern",
    "Halcyon is heard by Tern",
    "Vesper gets an answer from Tern",
  ]

  tab.visit("/?sky=9223372036854775807")
  expect tab.is_visible("Sky 9223372036854775807") and tab.is_visible("4 links left")
  expect tab.texts(css(".star .name")) == ["Ember", "Marrow", "Nacre", "Quill", "Halcyon"]
  expect tab.texts(css(".years")) == ["0–200", "100–2400", "400–2400", "500–1200", "700–2000"]
}

test "the example in README.md wins its chapter" {
  set_time_limit(120s)
  tab = open_tab("/")
  tab.click(css(".stop", text: "3"))
  expect tab.texts(css(".wish")) == ["Lantern is heard by Nacre"] and tab.is_visible("2 links left")
  link(tab, "Lantern", "Halcyon")
  link(tab, "Halcyon", "Nacre")
  expect lengths(tab) == ["823", "346"]
  tab.set_frame_rate(4)
  tab.click("Play the ages")
  wait(10s)
  expect tab.texts(css(".goal.met small")) == ["Heard in 1169, by way of Halcyon."]
  expect tab.is_visible("Just in time.") and tab.is_visible("Nacre heard Lantern")
}

test "every chapter can be won in turn, and then an uncharted sky" {
  set_time_limit(120s)
  tab = open_tab("/")
  for number in 1..=11 {
    while not tab.is_visible("0 links left") {
      tab.click("Hint")
      do_as_hinted(tab)
    }

    tab.click("Skip to the end")
    expect tab.is_visible("Just in time.") and tab.count(css(".goal.missed")) == 0
    expect tab.count(css(".stop.solved")) == min(number, 10)
    tab.click(css(".verdict .primary"))
  }

  expect tab.texts(css("h1")) == ["An Uncharted Sky"]
}

test "on a phone, nothing is cut off, and the stars stay put as the ages play" {
  tab = open_tab("/?chapter=10")
  tab.resize(360, 740)
  link(tab, "Ember", "Halcyon")
  before = tab.bounding_box("Ember").y - tab.bounding_box(css("h1")).y
  tab.click("Skip to the end")
  expect tab.bounding_box("Ember").y - tab.bounding_box(css("h1")).y == before
  expect not tab.overflows_horizontally(css("html"))
  expect tab.bounding_boxes(css(".years")).all(box => box.x >= 0.0 and box.x + box.width <= 360.0)
}

// A star is left out, since a finger that moves from one is drawing a link.
test "scrolling a phone changes nothing, whichever control the finger lands on" {
  set_time_limit(120s)
  tab = open_blank_tab()
  tab.add_touch_screen()
  tab.resize(390, 700)
  tab.visit("/?chapter=3")
  link(tab, "Lantern", "Halcyon")
  tab.type("Year", "1200")
  (control, down) = (
    each(
      "Year",
      "Go on",
      "Skip to the end",
      "Undo",
      "Clear the links",
      "Hint",
      "New sky",
      css(".length"),
      css(".goal"),
      css(".entry:first-child button"),
    ),
    each(-20.0, 50.0),
  )

  tab.focus(control)
  before = tab.screen()
  middle = tab.bounding_box(control).width / 2.0
  tab.finger_down(control, middle, 12.0)
  tab.finger_move(control, middle, down)
  tab.finger_up()
  expect tab.screen() == before
}

test "the controls and the stars fit a window of any width" {
  tab = open_tab("/?chapter=10")
  link(tab, "Ember", "Halcyon")
  tab.press("e")
  for width in [320, 641, 901, 1000, 1280] {
    tab.resize(width, 700)
    boxes = tab.bounding_boxes(css("header button, header a, .toolbar button, .years"))
    expect boxes.all(box => box.x >= 0.0 and box.x + box.width <= F64(width))
  }
}

test "pressing things at random never breaks the page" {
  set_time_limit(120s)
  tab = open_tab("/?chapter=5")
  tab.set_frame_rate(4)
  link(tab, "Tern", "Ember")
  tab.run_random_steps(60)
}
