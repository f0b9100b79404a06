import test_tabs { BrowserTab, css, open_blank_tab, open_tab }
import ../player { link, notes, open_chapter, planned, press_goal }
import ./boxes { map_and_timeline }

with test_tabs

fn message(tab: BrowserTab) -> List<Text> { tab.texts(css(".segmented [aria-pressed=true]")) }

test "only a goal that asks for an answer has a switch, and each plan starts on its greeting" {
  tab = open_chapter(1, [(:ember, :vesper)])
  expect tab.is_visible("Press a goal to plan it, and follow its message as you draw.")
  press_goal(tab, "Ember gets an answer from Vesper")
  tab.press_in("Answer", "enter")
  expect message(tab) == ["Answer"] and notes(tab) == ["Ember: hears 200", "Vesper: sends 100"]
  expect tab.count(css(".answer .trail")) == 1 and tab.count(css(".answer .journey")) == 1
  press_goal(tab, "Ember is heard by Quill")
  expect message(tab) == [] and tab.is_visible("Following Ember's greeting.")
  press_goal(tab, "Ember gets an answer from Vesper")
  expect message(tab) == ["Greeting"] and notes(tab) == ["Ember: sends 0", "Vesper: hears 100"]
}

test "a plan keeps to the answer through the ages, even if its goal is picked" {
  tab = open_chapter(1, [(:ember, :vesper)])
  press_goal(tab, "Ember gets an answer from Vesper")
  tab.click("Answer")
  tab.click("Skip to the end")
  expect message(tab) == []
  if each(false, true) { press_goal(tab, "Ember gets an answer from Vesper") }
  tab.click("Try again")
  expect message(tab) == ["Answer"]
}

test "a plan returns to the greeting when that stops being heard, however the link goes" {
  (tab, other) = (open_tab("/"), open_tab("/"))
  press_goal(tab, "Ember gets an answer from Vesper")
  expect tab.is_disabled("Answer")
  link(tab, "Ember", "Vesper")
  tab.click("Answer")
  (either, control) = each((tab, "Undo"), (tab, css(".length")), (other, "Clear the links"))
  either.click(control)
  expect message(tab) == ["Greeting"] and tab.is_disabled("Answer")
  link(tab, "Ember", "Vesper")
  expect message(tab) == ["Greeting"] and tab.is_enabled("Answer")
}

test "the keys go on working when Answer is disabled under the focus" {
  tab = open_tab("/")
  press_goal(tab, "Ember gets an answer from Vesper")
  link(tab, "Ember", "Vesper")
  tab.press_in("Answer", "enter")
  tab.press("ctrl+z")
  expect tab.is_disabled("Answer")
  tab.press("ctrl+shift+z")
  expect message(tab) == ["Greeting"] and notes(tab) == ["Ember: sends 0", "Vesper: hears 100"]
}

test "on a phone, the goal and its message change beside the whole map, and nothing moves" {
  set_time_limit(120s)
  tab = open_blank_tab()
  tab.add_touch_screen()
  tab.resize(each(320, 360, 430), 740)
  tab.visit("/?chapter=10")
  link(tab, "Ember", "Halcyon")
  before = map_and_timeline(tab)
  tab.type("Planned goal", "Ember gets an answer from Halcyon")
  tab.tap("Answer")
  expect notes(tab) == ["Ember: hears 668", "Halcyon: sends 334"]
    and map_and_timeline(tab) == before
  expect planned(tab) == ["Ember gets an answer from Halcyon"]
  (bar, map) = (tab.bounding_box(css(".plan-bar")), tab.bounding_box(css(".chart")))
  expect bar.y < map.y and map.y + map.height - bar.y < 740.0
  expect not tab.overflows_horizontally(css("html"))

  tab.tap(css(".wish", text: "Tern is heard by Nacre"))
  expect tab.value("Planned goal") == "4" and map_and_timeline(tab) == before
  tab.click("Skip to the end")
  expect tab.value("Planned goal") == "" and tab.is_disabled("Planned goal")
  expect map_and_timeline(tab) == before
  tab.click("Try again")
  tab.type("Planned goal", "Stop planning")
  expect notes(tab) == [] and planned(tab) == [] and map_and_timeline(tab) == before
}

test "typing a goal's first letter in the list of goals isn't a shortcut" {
  tab = open_chapter(10, [(:ember, :halcyon)])
  tab.resize(360, 740)
  tab.press_in("Planned goal", each("e", "h"))
  expect tab.count(css(".year, .hint")) == 0
}
