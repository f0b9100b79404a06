import test_tabs { BrowserTab, css }
import ./player {
  caption, hold_star, lengths, move_to, notes, open_chapter, open_with_solution, planned,
  press_goal,
}
import ./rules/cast { Name }
import ./rules/uncharted { uncharted }
import ./sizes { star_radius }

with test_tabs

fn spoilers(tab: BrowserTab) -> List<Text> { tab.texts(css(".star:has(.spoils) .name")) }

const warning_of_nacre = "A link to Nacre would spoil “Tern is heard by Halcyon”."

// Chapter 5 with every link drawn, from Tern by way of Ember, Nacre and Lantern to Halcyon.
fn the_long_way() -> BrowserTab {
  tab = open_chapter(5, [
    (:tern, :ember), (:ember, :nacre), (:nacre, :lantern), (:lantern, :halcyon),
  ])
  press_goal(tab, "Tern is heard by Halcyon")
  tab
}

test "a shortcut is marked as spoiling a detour, even with no links left" {
  tab = the_long_way()
  expect notes(tab).last() == "Halcyon: hears 1205" and spoilers(tab) == []
  tab.click("Tern")
  expect notes(tab)[2..]
    == ["Nacre: 584, in time", "Lantern: 569, in time", "Halcyon: 849, 351 early"]

  // A link to Halcyon is no shortcut, but it would replace the detour's last leg.
  expect spoilers(tab) == ["Nacre", "Lantern", "Halcyon"]
  expect tab.texts(css(".spoils")) == ["spoils", "spoils", "spoils"]
  expect tab.has_text(css("#about-nacre"), "spoils") and not caption(tab).contains("spoil")
  tab.focus("Nacre")
  expect caption(tab) == warning_of_nacre
  tab.press("enter")
  expect tab.is_visible("Linked Tern and Nacre, in place of Lantern and Halcyon.")
  expect lengths(tab).size == 4 and spoilers(tab) == []

  // With no plan, there are no warnings.
  press_goal(tab, "Tern is heard by Halcyon")
  tab.click("Tern")
  expect spoilers(tab) == [] and tab.count(css(".distance")) == 4
}

// Chapter 1 is won by Ember–Vesper and either other link.
test "with no links left, a link is marked just if a goal can't do without the one it replaces" {
  (older, newest, marked) = each((Name.ember, Name.quill, 0), (Name.quill, Name.ember, 1))
  tab = open_chapter(1, [(:vesper, older), (:vesper, newest)])
  press_goal(tab, "Ember is heard by Quill")
  tab.click("Ember")
  tab.hover("Quill")
  expect notes(tab).last() == "Quill: 181, in time" and spoilers(tab).size == marked
  expect (caption(tab) == "A link to Quill would spoil “Ember gets an answer from Vesper”.")
    == (marked == 1)
  tab.click("Quill")
  tab.click("Skip to the end")
  expect tab.count(css(".goal.missed")) == marked
}

test "the caption warns of whichever star was last pointed at or focused" {
  tab = the_long_way()
  tab.click("Tern")
  tab.hover("Nacre")
  expect caption(tab) == warning_of_nacre
  tab.focus("Lantern")
  expect caption(tab).starts_with("A link to Lantern would spoil")
  tab.point_at("Nacre", 20.0, 20.0)
  expect caption(tab) == warning_of_nacre
  tab.focus("Hint")
  tab.hover("Ember")
  expect not caption(tab).contains("spoil")
}

test "the caption warns while a drag snaps to the star, by mouse or by finger" {
  tab = the_long_way()
  tab.focus("Lantern")
  by_finger = each(false, true)
  hold_star(tab, "Tern", by_finger: by_finger)
  for (star, warns) in [("Nacre", true), ("Ember", false), ("Nacre", true)] {
    // This is just off the star, and near enough to snap to it.
    move_to(tab, by_finger, star, 60.0, star_radius)
    expect if warns { caption(tab) == warning_of_nacre } else { not caption(tab).contains("spoil") }
  }
}

test "a link that would give a secret away is marked from either end, and can still be drawn" {
  tab = open_chapter(6, [(:marrow, :sable)])
  press_goal(tab, "Marrow is heard by Nacre")
  tab.click("Sable")
  expect notes(tab) == [
    "Lantern: 1233, 633 late",
    "Marrow: sends 0",
    "Sable: hears 834",
    "Quill: 1189, in time",
    "Nacre: 1662, in time",
  ]
  expect spoilers(tab) == ["Nacre"]
  tab.hover("Nacre")
  expect caption(tab) == "A link to Nacre would spoil “Nacre is never heard by Sable”."

  tab.press("escape")
  tab.click("Nacre")
  expect spoilers(tab) == ["Sable"]
  tab.hover("Sable")
  expect caption(tab)
    == "Nacre doesn't have Marrow's greeting. A link to Sable would spoil “Nacre is never heard by Sable”."
  tab.click("Sable")
  tab.click("Skip to the end")
  expect tab.texts(css(".goal.missed .wish")).has("Nacre is never heard by Sable")
  press_goal(tab, "Nacre is never heard by Sable")
  tab.click("Try again")
  expect planned(tab) == ["Nacre is never heard by Sable"]
  expect notes(tab) == ["Marrow: 2862, 1762 late", "Sable: hears 2028", "Nacre: sends 1200"]
}

test "a warning names every goal that would be spoiled, and doesn't shrink the map" {
  tab = open_with_solution(:uncharted(29))
  tab.resize(each(901, 1200), 620)
  before = tab.bounding_box(css(".chart")).height
  press_goal(tab, "Marrow is heard by Lantern")
  tab.press_in("Marrow", "enter")
  tab.focus("Nacre")
  expect caption(tab)
    == "A link to Nacre would spoil “Marrow is heard by Lantern” and “Marrow is heard by Halcyon”."
  expect tab.bounding_box(css(".chart")).height == before
}
