import test_tabs { css, open_tab }
import ./player { lengths, link }

with test_tabs

test "each star shows its name and the years that it listens" {
  tab = open_tab("/")
  expect tab.texts(css(".star .name")) == ["Ember", "Vesper", "Quill"]
  expect tab.texts(css(".star .years")) == ["0–300", "0–400", "100–500"]
}

test "pressing a star shows how far the others are, and pressing another links them" {
  tab = open_tab("/")
  tab.click("Ember")
  expect tab.texts(css(".distance")) == ["100 years", "181 years"]
  tab.click("Quill")
  expect lengths(tab) == ["181"] and tab.count(css(".distance")) == 0
  expect tab.count(css(".beam")) == 1
}

test "pressing a star twice lets go of it" {
  tab = open_tab("/")
  link(tab, "Ember", "Ember")
  tab.click("Vesper")
  expect lengths(tab).is_empty() and tab.attribute("Vesper", "aria-pressed") == "true"
}

test "a link can't be drawn twice" {
  tab = open_tab("/")
  link(tab, "Ember", "Vesper")
  link(tab, "Vesper", "Ember")
  expect lengths(tab) == ["100"]
  expect tab.is_visible("Those two are linked already. To remove a link, press its number.")
}

test "a link over the limit is refused until another is removed" {
  tab = open_tab("/")
  link(tab, "Ember", "Vesper")
  link(tab, "Vesper", "Quill")
  link(tab, "Ember", "Quill")
  expect lengths(tab) == ["100", "117"]
  expect tab.is_visible("You have no links left. To remove one, press its number.")
  tab.click("Remove the link of 100 years between Ember and Vesper")
  link(tab, "Ember", "Quill")
  expect lengths(tab) == ["117", "181"]
}
