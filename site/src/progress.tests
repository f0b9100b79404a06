import test_tabs { css, open_blank_tab, open_tab }
import ./player { lengths, link, solve_first_chapter }

with test_tabs

test "each chapter keeps its links, as they were after the last undo" {
  tab = open_tab("/")
  link(tab, "Ember", "Quill")
  link(tab, "Ember", "Vesper")
  tab.click("Undo")
  tab.click("Chapter 3: The Long Way Round")
  link(tab, "Lantern", "Nacre")
  tab.reload()
  expect lengths(tab) == ["777"]
  tab.click("Chapter 1: First Light")
  expect lengths(tab) == ["181"]
}

test "a solved chapter is marked, and the next visit starts after it" {
  tab = open_tab("/")
  solve_first_chapter(tab)
  expect tab.is_visible("Chapter 1 of 10") and tab.texts(css(".stop.solved")) == ["1"]
  tab.reload()
  expect tab.is_visible("Chapter 2 of 10")
  expect tab.is_visible("Chapter 1: First Light, solved")
}

test "a chapter isn't solved by a miss, or by links that were never played" {
  tab = open_tab("/")
  link(tab, "Ember", "Vesper")
  tab.click("Skip to the end")
  link(tab, "Vesper", "Quill")
  expect tab.count(css(".stop.solved")) == 0
}

test "saved links can't get round the limit" {
  tab = open_blank_tab()
  links = `[{"a":0,"b":9},{"a":0,"b":1},{"a":0,"b":1},{"a":0,"b":2},{"a":1,"b":2}]`
  tab.store(:local, "progress", `{"links":{"chapter-1":` + links + `}}`)
  tab.visit("/")
  expect lengths(tab) == ["100", "181"]
}

test "two tabs don't lose each other's chapters" {
  (one, other) = (open_tab("/"), open_tab("/?chapter=3"))
  solve_first_chapter(one)
  link(other, "Lantern", "Nacre")
  expect other.texts(css(".stop.solved")) == ["1"]
  one.visit("/?chapter=3")
  expect lengths(one) == ["777"]
  other.visit("/?chapter=1")
  expect lengths(other) == ["100", "117"]
}

test "two tabs on one chapter show the same links, and neither can undo the other's" {
  (one, other) = (open_tab("/"), open_tab("/"))
  link(one, "Ember", "Vesper")
  link(other, "Vesper", "Quill")
  expect lengths(one) == ["100", "117"] and lengths(other) == ["100", "117"]
  expect one.is_disabled("Undo")
}

test "the game goes on when nothing can be saved" {
  tab = open_tab("/")
  tab.set_storage_full(true)
  solve_first_chapter(tab)
  expect tab.is_visible("Just in time.")
}
