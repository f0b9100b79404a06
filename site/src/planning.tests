import test_tabs { BrowserTab, css, open_tab }
import ./player {
  caption, distances, lengths, link, notes, number_in, open_chapter, planned, press_goal,
}

with test_tabs

test "pressing a goal plans it, pressing another plans that, and pressing it again stops" {
  tab = open_tab("/?chapter=2")
  press_goal(tab, "Marrow is heard by Tern")
  expect planned(tab) == ["Marrow is heard by Tern"] and notes(tab) == ["Marrow: sends 1100"]
  tab.press_in(css("li:first-child > .goal"), "space")
  expect planned(tab) == ["Halcyon is heard by Quill"] and notes(tab) == ["Halcyon: sends 0"]
  press_goal(tab, "Halcyon is heard by Quill")
  expect planned(tab) == [] and notes(tab) == []
  expect tab.stored(:local, "progress") is none and tab.is_disabled("Undo")
}

test "a plan lasts through Hint and every change of links, and shows the present ones" {
  (tab, other) = (open_tab("/?chapter=3"), open_tab("/?chapter=3"))
  press_goal(tab, "Lantern is heard by Nacre")
  tab.click("Hint")
  expect tab.is_visible("One solution links Lantern and Halcyon.")
  link(tab, "Lantern", "Nacre")
  missed: List<Text> = ["Lantern: sends 0", "Nacre: 777, 123 early"]
  expect notes(tab) == missed and tab.count(css(".cross")) == 1
  tab.click("Clear the links")
  expect notes(tab) == ["Lantern: sends 0"] and tab.count(css(".trail, .journey")) == 0
  tab.click("Undo")
  expect notes(tab) == missed and notes(other) == []
  link(other, "Lantern", "Tern")
  expect notes(tab) == ["Lantern: sends 0", "Tern: hears 581", "Nacre: 777, 123 early"]
  tab.click("Chapter 4: Another Way Home")
  expect planned(tab) == []
  tab.back()
  expect planned(tab) == [] and notes(tab) == []
}

test "a plan solves nothing, isn't saved, hides while the ages play, and then comes back" {
  tab = open_tab("/?chapter=3")
  press_goal(tab, "Lantern is heard by Nacre")
  link(tab, "Lantern", "Halcyon")
  link(tab, "Halcyon", "Nacre")
  expect notes(tab) == ["Lantern: sends 0", "Halcyon: hears 823", "Nacre: hears 1169"]
  expect tab.count(css(".trail")) == 2 and tab.count(css(".journey")) == 2
  expect tab.count(css(".verdict, .stop.solved, .goal.met")) == 0

  tab.reload()
  expect lengths(tab) == ["823", "346"] and planned(tab) == [] and notes(tab) == []
  expect tab.count(css(".stop.solved")) == 0

  press_goal(tab, "Lantern is heard by Nacre")
  tab.type("Year", "500")
  expect notes(tab) == [] and planned(tab) == [] and not tab.screen().contains("1169")
  expect tab.count(css(".trail")) == 1 and tab.count(css(".landing")) == 0
  tab.click("Skip to the end")
  expect tab.texts(css(".stop.solved")) == ["3"]
  tab.click("Remove the link of 346 years between Halcyon and Nacre")
  expect planned(tab) == ["Lantern is heard by Nacre"]
  expect notes(tab) == ["Lantern: sends 0", "Halcyon: hears 823"]
}

test "a star that only ever loses the message shows its nearest miss" {
  tab = open_chapter(5, [(:tern, :ember), (:ember, :halcyon), (:tern, :halcyon)])
  press_goal(tab, "Tern is heard by Halcyon")
  expect notes(tab) == ["Tern: sends 0", "Ember: hears 303", "Halcyon: 906, 294 early"]
  expect tab.count(css(".cross")) == 2 and tab.count(css(".landing.lost")) == 2
}

// "Vesper heard Ember" is the same as a goal, and "Ember heard Vesper" isn't.
test "what's picked becomes the plan on going back to drawing, if it's a goal" {
  tab = open_chapter(1, [(:ember, :vesper), (:vesper, :quill)])
  press_goal(tab, "Ember is heard by Quill")
  tab.click("Skip to the end")
  (picked, plan) = each(
    ("Ember gets an answer from Vesper", "Ember gets an answer from Vesper"),
    ("Vesper heard Ember", "Ember gets an answer from Vesper"),
    ("Ember is heard by Quill", "Ember is heard by Quill"),
    ("Ember heard Vesper", "Ember is heard by Quill"),
  )

  tab.click(css(".wish, .who", text: picked))
  tab.click("Quill")
  expect planned(tab) == [plan]
}

test "the ages play just as they do with no plan" {
  (tab, plain) = (open_chapter(1, [(:ember, :vesper), (:vesper, :quill)]), open_tab("/?chapter=1"))
  press_goal(tab, "Ember is heard by Quill")
  for year in [1, 150, 600] {
    for either in [tab, plain] { either.type("Year", "{year}") }
    expect tab.screen() == plain.screen()
    expect tab.count(css("svg *")) == plain.count(css("svg *"))
  }
}

// The year of one of the timeline's marks in the third chapter, which has 2800.
fn year_of_mark(tab: BrowserTab, selector: Str) -> Int {
  (28.0 * number_in(tab, css(selector), "cx")).round().to_int_clamped()
}

test "choosing a star that has the message shows what each new link would do with it" {
  tab = open_tab("/?chapter=3")
  press_goal(tab, "Lantern is heard by Nacre")
  expect notes(tab) == ["Lantern: sends 0"]
  tab.click("Lantern")
  expect notes(tab)
    == ["Lantern: sends 0", "Halcyon: 823, in time", "Tern: 581, in time", "Nacre: 777, 123 early"]
  expect tab.count(css(".landing")) == 3 and tab.count(css(".landing.lost")) == 1
  tab.click("Halcyon")
  expect notes(tab) == ["Lantern: sends 0", "Halcyon: hears 823"]

  tab.click("Halcyon")
  expect notes(tab)
    == ["Lantern: sends 0", "Halcyon: hears 823", "Tern: 1088, in time", "Nacre: 1169, in time"]
  expect caption(tab) == "The notes say what a link from Halcyon would do with Lantern's greeting."
  expect year_of_mark(tab, ".offers .landing:last-child") == 1169
  expect tab.count(css(".landing")) == 3 and tab.count(css(".landing.lost, .distance")) == 0

  // A screen reader gets the note as part of the star's description.
  about = tab.attribute("Nacre", "aria-describedby") else panic("a star has no description")
  expect tab.has_text(css("#{about}"), "1169, in time")

  tab.press("escape")
  tab.click("Tern")
  expect caption(tab) == "Tern doesn't have Lantern's greeting. Pick a star to link it to."
  expect notes(tab) == ["Lantern: 581 years", "Halcyon: 265 years", "Nacre: 271 years"]
  expect tab.count(css(".reach")) == 0 and year_of_mark(tab, ".landing") == 823
}

// test/colors.mjs checks the color of each kind.
test "distances are plain notes in a plan, and stay when the plan stops" {
  tab = open_tab("/?chapter=3")
  press_goal(tab, "Lantern is heard by Nacre")
  expect caption(tab)
    == "The notes follow Lantern's greeting. Choose a star that has it, to see what each link would do."
  tab.click("Tern")
  years: List<Text> = ["Lantern: 581 years", "Halcyon: 265 years", "Nacre: 271 years"]
  expect notes(tab) == years and tab.count(css(".note.quiet")) == 3 and distances(tab) == []
  press_goal(tab, "Lantern is heard by Nacre")
  expect tab.attribute("Tern", "aria-pressed") == "true"
  expect distances(tab) == years and notes(tab) == []
}

test "an answer is planned home by another way, and the plan outlasts undo and redo" {
  tab = open_tab("/?chapter=4")
  press_goal(tab, "Vesper gets an answer from Marrow")
  expect tab.is_disabled("Answer")
  link(tab, "Vesper", "Ember")
  link(tab, "Ember", "Marrow")
  greeting: List<Text> = ["Vesper: sends 0", "Ember: hears 337", "Marrow: hears 833"]
  expect notes(tab) == greeting
  tab.click("Answer")
  expect notes(tab) == ["Ember: 1329, 829 late", "Marrow: sends 833"]
  tab.click("Marrow")
  expect notes(tab) == [
    "Vesper: 1523, in time",
    "Quill: 1156, 356 late",
    "Ember: 1329, 829 late",
    "Tern: 1355, 855 late",
    "Marrow: sends 833",
  ]
  tab.click("Vesper")
  expect notes(tab)[0] == "Vesper: hears 1523"
  tab.click("Undo")
  tab.click("Undo")
  expect notes(tab) == greeting[..2]
  tab.click("Redo")
  expect notes(tab) == greeting and tab.attribute("Greeting", "aria-pressed") == "true"
}

// The greeting goes round by Quill, so the answer leaves in 298 until the two are linked.
test "a note allows for a link that makes the answer leave sooner" {
  tab = open_chapter(1, [(:ember, :quill), (:vesper, :quill)])
  press_goal(tab, "Ember gets an answer from Vesper")
  tab.click("Answer")
  tab.click("Vesper")
  expect notes(tab) == ["Ember: 200, in time", "Vesper: sends 298", "Quill: hears 415"]
  expect caption(tab).ends_with("Vesper's answer. Some would change when it leaves, or stop it.")
}

// Vesper's greeting would be too early for Marrow by the shortcut, and Quill passes it on only
// once.
test "a link that would leave no answer to send gives no year for it" {
  tab = open_chapter(8, [(:vesper, :sable), (:quill, :sable), (:quill, :marrow)])
  press_goal(tab, "Vesper gets an answer from Marrow")
  tab.click("Answer")
  tab.click("Quill")
  expect notes(tab).has("Vesper: never sent") and caption(tab).ends_with("or stop it.")
  tab.click("Vesper")
  tab.click("Skip to the end")
  expect tab.count(css(".who", text: "Marrow heard Vesper")) == 0
}

test "with no links left, the notes allow for the link that would be replaced" {
  tab = open_chapter(3, [(:lantern, :halcyon), (:halcyon, :tern)])
  press_goal(tab, "Lantern is heard by Nacre")
  tab.click("Halcyon")
  expect notes(tab)
    == ["Lantern: sends 0", "Halcyon: hears 823", "Tern: hears 1088", "Nacre: 1169, in time"]

  // Tern has the greeting only by the newest link, so it would have none to pass on to Nacre.
  tab.press("escape")
  tab.click("Tern")
  expect notes(tab)
    == ["Lantern: has it already", "Halcyon: hears 823", "Tern: hears 1088", "Nacre: never sent"]
  expect caption(tab).ends_with("or stop it.") and tab.count(css(".offers .landing")) == 0
  tab.click("Nacre")
  expect notes(tab) == ["Lantern: sends 0", "Halcyon: hears 823"]
}
