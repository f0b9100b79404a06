import test_tabs { css, open_tab }
import ./player { link }

with test_tabs

test "the caption tells the story of the goals, a year at a time" {
  tab = open_tab("/?chapter=4")
  link(tab, "Vesper", "Ember")
  link(tab, "Ember", "Marrow")
  for (year, caption) in [
    (336, "Vesper wakes, and calls out. We have a song with a part missing."),
    (337, "Ember passes on Vesper's greeting."),
    (833, "Marrow hears Vesper's greeting. We have a song with a part missing."),
    (1329, "Marrow's answer reaches Ember 829 years too late."),
  ] {
    tab.type("Year", "{year}")
    expect tab.texts(css(".caption")) == [caption]
  }

  link(tab, "Vesper", "Marrow")
  tab.type("Year", "1523")
  expect tab.texts(css(".caption")) == ["Vesper hears Marrow's answer. We felt that in our bones."]
  tab.click("Skip to the end")
  expect tab.has_text(css(".caption"), "The ages are over, with 1 of 1 goal met.")
}

test "a star at a dead end isn't said to pass anything on" {
  tab = open_tab("/?chapter=4")
  link(tab, "Vesper", "Ember")
  tab.type("Year", "337")
  expect tab.texts(css(".caption")) == ["Ember overhears Vesper's greeting."]
}
