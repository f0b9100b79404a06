// With no links left, a new link takes the place of the newest.
import test_tabs { BrowserTab, css, open_tab, wait }
import ./player { hold_star, lengths, link, point_at_empty_sky }

with test_tabs

// These are in a live region, which a screen reader announces.
fn notices(tab: BrowserTab) -> List<Text> { tab.texts(css("[aria-live] .toast > :first-child")) }

// The number of each link that's marked to go. Its line is marked too.
fn marked(tab: BrowserTab) -> List<Text> {
  numbers = tab.texts(css(".length.at-stake"))
  expect tab.count(css(".beam.at-stake")) == numbers.size
  expect tab.count(css(".beam.at-stake + .beam")) == 0
  expect tab.texts(css(".length[aria-description]")) == numbers
  numbers
}

// Chapter 3 allows two links.
fn by_way_of_tern() -> BrowserTab {
  tab = open_tab("/?chapter=3")
  link(tab, "Lantern", "Halcyon")
  link(tab, "Halcyon", "Tern")
  tab
}

test "a new link replaces the newest, and the page says so" {
  tab = by_way_of_tern()
  expect notices(tab) == [] and marked(tab) == []
  tab.click("Nacre")
  expect marked(tab) == ["265"]
  tab.click("Halcyon")
  expect lengths(tab) == ["823", "346"] and tab.is_visible("0 links left") and marked(tab) == []
  expect notices(tab) == ["Linked Halcyon and Nacre, in place of Halcyon and Tern."]
  expect tab.count(css(".verdict, .stop.solved")) == 0
  tab.click("Skip to the end")
  expect tab.texts(css(".entry")).any(line => line.starts_with("1169 Nacre heard Lantern"))
  expect tab.texts(css(".stop.solved")) == ["3"]
}

test "the mark goes with the chosen star, however that's let go" {
  tab = by_way_of_tern()
  tab.press_in("Nacre", "enter")
  expect tab.attribute(css(".length.at-stake"), "aria-description")
    == "A new link would replace this one."
  tab.press(each("escape", "enter", "h", "e"))
  expect marked(tab) == [] and lengths(tab) == ["823", "265"]
}

test "each replacement is one step to undo or redo" {
  tab = by_way_of_tern()
  link(tab, "Lantern", "Nacre")
  link(tab, "Tern", "Nacre")
  expect lengths(tab) == ["823", "271"]
  for (button, newest) in [("Undo", "777"), ("Undo", "265"), ("Redo", "777"), ("Undo", "265")] {
    tab.click(button)
    expect lengths(tab) == ["823", newest]
  }

  link(tab, "Halcyon", "Nacre")
  expect lengths(tab) == ["823", "346"] and tab.is_disabled("Redo")
}

test "the same link is the newest after a reload, and a replacement is saved" {
  tab = open_tab("/?chapter=3")
  link(tab, "Halcyon", "Nacre")
  link(tab, "Lantern", "Tern")
  tab.reload()
  tab.drag("Lantern", "Halcyon")
  expect lengths(tab) == ["346", "823"]
  expect notices(tab) == ["Linked Lantern and Halcyon, in place of Lantern and Tern."]
  tab.reload()
  expect lengths(tab) == ["346", "823"]
}

test "a link that's there already, or a drag into empty sky, replaces nothing" {
  tab = by_way_of_tern()
  for star in ["Lantern", "Tern"] {
    link(tab, star, "Halcyon")
    expect notices(tab) == ["Those two are linked already. To remove a link, press its number."]
    tab.click("Dismiss")
  }

  hold_star(tab, "Nacre")
  point_at_empty_sky(tab)
  expect marked(tab) == ["265"]
  tab.pointer_up()
  expect lengths(tab) == ["823", "265"] and notices(tab) == [] and marked(tab) == []
  tab.click("Undo")
  expect lengths(tab) == ["823"]
}

test "a link that's drawn again is the newest, and the keyboard can replace it" {
  tab = open_tab("/?chapter=4")
  link(tab, "Vesper", "Ember")
  link(tab, "Ember", "Marrow")
  link(tab, "Vesper", "Quill")
  tab.click("Remove the link of 337 years between Vesper and Ember")
  tab.click("Vesper")
  expect marked(tab) == []
  tab.click("Ember")
  expect lengths(tab) == ["496", "793", "337"] and notices(tab) == []
  tab.press_in("Vesper", "enter")
  expect marked(tab) == ["337"]
  tab.press_in("Marrow", "enter")
  expect lengths(tab) == ["496", "793", "690"] and tab.is_focused("Marrow")
  expect notices(tab) == ["Linked Vesper and Marrow, in place of Vesper and Ember."]
  tab.click("Skip to the end")
  expect tab.has_text(css(".goal.missed"), "reached Marrow 110 years too early, in 690")
}

test "a replacement goes back to drawing, and a solved chapter keeps its mark" {
  tab = open_tab("/?chapter=3")
  link(tab, "Lantern", "Halcyon")
  link(tab, "Halcyon", "Nacre")
  tab.click("Skip to the end")
  expect tab.is_visible("Just in time.")
  tab.drag("Lantern", "Nacre")
  expect lengths(tab) == ["823", "777"] and tab.count(css(".verdict, .year")) == 0
  expect tab.texts(css(".stop.solved")) == ["3"]
}

test "on a phone, quick replacements leave only the latest notice, clear of the stars" {
  tab = by_way_of_tern()
  tab.resize(360, 740)
  tab.scroll_by(css("h1"), 0.0, tab.bounding_box(css(".plan-bar")).y)
  for star in ["Halcyon", "Tern", "Lantern"] {
    tab.tap("Nacre")
    tab.tap(star)
  }

  expect lengths(tab) == ["823", "777"]
  expect notices(tab) == ["Linked Lantern and Nacre, in place of Tern and Nacre."]
  notice = tab.bounding_box(css(".toast"))
  expect not tab.bounding_boxes(css(".star, .years")).any(box => box.overlaps(notice))
}

test "on a phone, dismissing a notice doesn't bring back the one before" {
  tab = by_way_of_tern()
  tab.resize(390, 844)
  link(tab, "Halcyon", "Nacre")
  wait(2s)
  link(tab, "Tern", "Nacre")
  expect notices(tab) == ["Linked Tern and Nacre, in place of Halcyon and Nacre."]
  tab.click("Dismiss")
  for _ in 0..6 {
    expect notices(tab) == [] and lengths(tab) == ["823", "271"]
    wait(1s)
  }
}
