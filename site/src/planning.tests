import test_tabs { BrowserTab, css, open_tab }
import ./player { lengths, link, notes, open_with_links, planned, press_goal }
import ./rules/network { links_of }

with test_tabs

test "pressing a goal plans it, pressing another plans that, and pressing it again stops" {
  tab = open_tab("/?chapter=2")
  press_goal(tab, "Marrow is heard by Tern")
  expect planned(tab) == ["Marrow is heard by Tern"] and notes(tab) == ["Marrow: sends 1100"]
  tab.press_in(css("li:first-child > .goal"), "space")
  expect planned(tab) == ["Halcyon is heard by Quill"] and notes(tab) == ["Halcyon: sends 0"]
  press_goal(tab, "Halcyon is heard by Quill")
  expect planned(tab) == [] and notes(tab) == []
  expect tab.stored(:local, "progress") is none and tab.is_disabled("Undo")
}

test "a plan lasts through Hint and every change of links, and shows the present ones" {
  (tab, other) = (open_tab("/?chapter=3"), open_tab("/?chapter=3"))
  press_goal(tab, "Lantern is heard by Nacre")
  tab.click("Hint")
  expect tab.is_visible("One solution links Lantern and Halcyon.")
  link(tab, "Lantern", "Nacre")
  missed: List<Text> = ["Lantern: sends 0", "Nacre: 777, 123 early"]
  expect notes(tab) == missed and tab.count(css(".cross")) == 1
  tab.click("Clear the links")
  expect notes(tab) == ["Lantern: sends 0"] and tab.count(css(".trail, .journey")) == 0
  tab.click("Undo")
  expect notes(tab) == missed and notes(other) == []
  link(other, "Lantern", "Tern")
  expect notes(tab) == ["Lantern: sends 0", "Tern: hears 581", "Nacre: 777, 123 early"]
  tab.click("Chapter 4: Another Way Home")
  expect planned(tab) == []
  tab.back()
  expect planned(tab) == [] and notes(tab) == []
}

test "a plan solves nothing, isn't saved, hides while the ages play, and then comes back" {
  tab = open_tab("/?chapter=3")
  press_goal(tab, "Lantern is heard by Nacre")
  link(tab, "Lantern", "Halcyon")
  link(tab, "Halcyon", "Nacre")
  expect notes(tab) == ["Lantern: sends 0", "Halcyon: hears 823", "Nacre: hears 1169"]
  expect tab.count(css(".trail")) == 2 and tab.count(css(".journey")) == 2
  expect tab.count(css(".verdict, .stop.solved, .goal.met")) == 0

  tab.reload()
  expect lengths(tab) == ["823", "346"] and planned(tab) == [] and notes(tab) == []
  expect tab.count(css(".stop.solved")) == 0

  press_goal(tab, "Lantern is heard by Nacre")
  tab.type("Year", "500")
  expect notes(tab) == [] and planned(tab) == [] and not tab.screen().contains("1169")
  expect tab.count(css(".trail")) == 1 and tab.count(css(".landing")) == 0
  tab.click("Skip to the end")
  expect tab.texts(css(".stop.solved")) == ["3"]
  tab.click("Remove the link of 346 years between Halcyon and Nacre")
  expect planned(tab) == ["Lantern is heard by Nacre"]
  expect notes(tab) == ["Lantern: sends 0", "Halcyon: hears 823"]
}

test "a star that only ever loses the message shows its nearest miss" {
  tab = open_with_links(5, links_of([(0, 1), (1, 4), (0, 4)]))
  press_goal(tab, "Tern is heard by Halcyon")
  expect notes(tab) == ["Tern: sends 0", "Ember: hears 303", "Halcyon: 906, 294 early"]
  expect tab.count(css(".cross")) == 2 and tab.count(css(".landing.lost")) == 2
}

// "Vesper heard Ember" is the same as a goal, and "Ember heard Vesper" isn't.
test "what's picked becomes the plan on going back to drawing, if it's a goal" {
  tab = open_with_links(1, links_of([(0, 1), (1, 2)]))
  press_goal(tab, "Ember is heard by Quill")
  tab.click("Skip to the end")
  (picked, plan) = each(
    ("Ember gets an answer from Vesper", "Ember gets an answer from Vesper"),
    ("Vesper heard Ember", "Ember gets an answer from Vesper"),
    ("Ember is heard by Quill", "Ember is heard by Quill"),
    ("Ember heard Vesper", "Ember is heard by Quill"),
  )

  tab.click(css(".wish, .who", text: picked))
  tab.click("Quill")
  expect planned(tab) == [plan]
}

test "the ages play just as they do with no plan" {
  links = links_of([(0, 1), (1, 2)])
  (tab, plain) = (open_with_links(1, links), open_tab("/?chapter=1"))
  press_goal(tab, "Ember is heard by Quill")
  for year in [1, 150, 600] {
    for either in [tab, plain] { either.type("Year", "{year}") }
    expect tab.screen() == plain.screen()
    expect tab.count(css("svg *")) == plain.count(css("svg *"))
  }
}
