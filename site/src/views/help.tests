import test_tabs { css, open_tab, role }
import ../player { lengths, link }

with test_tabs

test "the help opens from its button or its key, and keeps the game's keys while it's open" {
  tab = open_tab("/")
  link(tab, "Ember", "Vesper")
  if each(true, false) { tab.click("How to play") } else { tab.press("?") }
  expect tab.has_text(role(:dialog), "Play or pause the ages")
  expect tab.has_text(role(:dialog), "While drawing, press a goal to plan it.")
  expect tab.has_text(role(:dialog), "With no links left, a new link replaces your newest")
  tab.press("ctrl+z")
  tab.click("Back to the stars")
  expect tab.count(role(:dialog)) == 0 and lengths(tab) == ["100"]
}

test "on a phone, the help opens at its top" {
  tab = open_tab("/")
  tab.resize(360, 740)
  tab.click("How to play")
  expect tab.bounding_box(css("#help-heading")).y > tab.bounding_box(role(:dialog)).y
}
