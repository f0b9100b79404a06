import test_tabs { css, open_tab }
import ./player { lengths, link, open_chapter, solve_first_chapter }

with test_tabs

test "a goal is ticked in the very year that it's met" {
  tab = open_tab("/")
  link(tab, "Ember", "Vesper")
  tab.type("Year", "199")
  expect tab.count(css(".goal small")) == 0
  tab.type("Year", "200")
  expect tab.texts(css(".goal.met small")) == ["Heard in 100. The answer came in 200."]
  expect tab.count(css(".goal.missed, .verdict")) == 0
}

test "meeting every goal leads on to the next chapter" {
  tab = open_tab("/")
  solve_first_chapter(tab)
  expect tab.texts(css(".goal.met small"))
    == ["Heard in 100. The answer came in 200.", "Heard in 217, by way of Vesper."]
  expect tab.is_visible("Just in time.")
  tab.click("Next chapter")
  expect tab.texts(css("h1")) == ["Pass It On"] and tab.count(css(".verdict")) == 0
}

test "a miss is explained, and the explanation stays while the links are mended" {
  tab = open_tab("/")
  link(tab, "Ember", "Quill")
  link(tab, "Quill", "Vesper")
  tab.click("Skip to the end")
  miss = "Heard in 298. The answer reached Ember 296 years too late, in 596."
  expect tab.is_visible("1 of 2 goals met.") and tab.texts(css(".goal.missed small")) == [miss]
  tab.click("Try again")
  expect lengths(tab) == ["181", "117"]
  tab.click("Clear the links")
  expect tab.texts(css(".goal small")) == ["Last try: {miss}", "Last try: Heard in 181."]
  expect tab.count(css(".goal.met, .goal.missed, .verdict")) == 0
}

test "a secret is missed as soon as it's heard, and kept only once the ages end" {
  tab = open_tab("/?chapter=6")
  link(tab, "Nacre", "Sable")
  tab.type("Year", "2028")
  expect tab.texts(css(".goal.missed .wish")) == ["Nacre is never heard by Sable"]
  tab.click("Undo")
  link(tab, "Nacre", "Quill")
  link(tab, "Quill", "Sable")
  tab.type("Year", "3899")
  expect tab.count(css(".goal.met")) == 0
  tab.type("Year", "3900")
  expect tab.texts(css(".goal.met small"))
    == ["The greeting reached Sable 58 years too late, in 2158."]
}

test "pressing a goal shows it by itself, and pressing it again shows them all" {
  tab = open_tab("/")
  link(tab, "Ember", "Vesper")
  link(tab, "Ember", "Quill")
  tab.click("Skip to the end")
  tab.click(css(".wish", text: "Ember is heard by Quill"))
  expect tab.count(css(".trail")) == 1 and tab.count(css(".journey")) == 1
  tab.click(css(".wish", text: "Ember is heard by Quill"))
  expect tab.count(css(".trail")) == 3 and tab.count(css(".journey")) == 3
}

test "a sky isn't won if a secret is heard, though every other goal is met" {
  tab = open_chapter(6, [
    (:marrow, :sable), (:sable, :quill), (:lantern, :marrow), (:sable, :nacre),
  ])
  tab.click("Skip to the end")
  expect tab.texts(css(".goal.missed .wish")) == ["Nacre is never heard by Sable"]
  expect tab.texts(css(".verdict p")) == ["2 of 3 goals met."]
  expect tab.count(css(".stop.solved")) == 0
}

test "picking a goal changes neither the score nor the verdict" {
  tab = open_chapter(1, [(:ember, :vesper)])
  tab.type("Year", "200")
  tab.click(css(".wish", text: each("Ember gets an answer from Vesper", "Ember is heard by Quill")))
  tab.click("Skip to the end")
  expect tab.texts(css(".verdict p")) == ["1 of 2 goals met."]
  expect tab.count(css(".stop.solved")) == 0
}

test "links that meet every goal solve the sky only when the ages end" {
  tab = open_chapter(1, [(:ember, :vesper), (:vesper, :quill)])
  tab.type("Year", "599")
  expect tab.count(css(".goal.met")) == 2 and tab.count(css(".verdict, .stop.solved")) == 0
  tab.type("Year", "600")
  expect tab.texts(css(".verdict p")) == ["Just in time."]
    and tab.texts(css(".stop.solved")) == ["1"]
}
