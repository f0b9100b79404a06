import test_tabs { css, open_tab }
import ./player { lengths, link, point_at_empty_sky }

with test_tabs

test "each star shows its name and the years that it listens" {
  tab = open_tab("/")
  expect tab.texts(css(".star .name")) == ["Ember", "Vesper", "Quill"]
  expect tab.texts(css(".star .years")) == ["0–300", "0–400", "100–500"]
}

test "pressing a star shows how far the others are, and pressing another links them" {
  tab = open_tab("/")
  tab.click("Ember")
  expect tab.texts(css(".distance")) == ["100 years", "181 years"]
  tab.click("Quill")
  expect lengths(tab) == ["181"] and tab.count(css(".distance")) == 0
  expect tab.count(css(".beam")) == 1
}

test "pressing a star twice lets go of it" {
  tab = open_tab("/")
  link(tab, "Ember", "Ember")
  tab.click("Vesper")
  expect lengths(tab).is_empty() and tab.attribute("Vesper", "aria-pressed") == "true"
}

test "pressing empty sky lets go of a star, so the next press draws nothing" {
  tab = open_tab("/?chapter=3")
  chosen = css(".star[aria-pressed=true] .name")
  tab.click("Lantern")
  expect tab.texts(chosen) == ["Lantern"] and tab.count(css(".distance")) == 3
  point_at_empty_sky(tab)
  tab.pointer_down()
  tab.pointer_up()
  expect tab.texts(chosen) == [] and tab.count(css(".distance")) == 0
  tab.click("Nacre")
  expect tab.texts(chosen) == ["Nacre"] and lengths(tab).is_empty()
}

test "a link can't be drawn twice" {
  tab = open_tab("/")
  link(tab, "Ember", "Vesper")
  link(tab, "Vesper", "Ember")
  expect lengths(tab) == ["100"]
  expect tab.is_visible("Those two are linked already. To remove a link, press its number.")
}

test "a link over the limit replaces the newest, unless another is removed first" {
  tab = open_tab("/")
  link(tab, "Ember", "Vesper")
  link(tab, "Vesper", "Quill")
  link(tab, "Ember", "Quill")
  expect lengths(tab) == ["100", "181"]
  expect tab.is_visible("Linked Ember and Quill, in place of Vesper and Quill.")
  tab.click("Undo")
  tab.click("Remove the link of 100 years between Ember and Vesper")
  link(tab, "Ember", "Quill")
  expect lengths(tab) == ["117", "181"]
}

test "the links that are left are counted, and the caption says what to do next" {
  tab = open_tab("/")
  expect tab.is_visible("2 links left") and tab.has_text(css(".caption"), "Drag from one star")
  tab.click("Ember")
  expect tab.is_visible("Ember is home to the Kilnfolk. Pick a star to link it to.")
  tab.click("Vesper")
  expect tab.is_visible("1 link left") and tab.count(css(".pips .spent")) == 1
  link(tab, "Ember", "Quill")
  expect tab.is_visible("0 links left") and tab.has_text(css(".caption"), "Every link is drawn.")
}

test "clearing the links can be undone and redone" {
  tab = open_tab("/")
  expect tab.is_disabled("Undo") and tab.is_disabled("Redo") and tab.is_disabled("Clear the links")
  link(tab, "Ember", "Vesper")
  link(tab, "Ember", "Quill")
  tab.click("Clear the links")
  expect lengths(tab).is_empty()
  tab.click("Undo")
  expect lengths(tab) == ["100", "181"]
  tab.click("Redo")
  expect lengths(tab).is_empty()
}

test "a link that was refused isn't a step to undo" {
  tab = open_tab("/")
  link(tab, "Ember", "Vesper")
  link(tab, "Ember", "Vesper")
  tab.press("ctrl+z")
  expect lengths(tab).is_empty()
  tab.press("ctrl+shift+z")
  expect lengths(tab) == ["100"]
}
