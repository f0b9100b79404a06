import test_tabs { BrowserTab, css, open_tab, wait }
import ./player { link, number_in, year }

with test_tabs

// The first chapter's 600 years take eight seconds.
fn playing() -> BrowserTab {
  tab = open_tab("/")
  link(tab, "Ember", "Vesper")
  tab.click("Play the ages")
  tab
}

test "the years go by until the ages end, and then they can be replayed" {
  set_time_limit(120s)
  tab = playing()
  wait(2s)
  expect 145 <= year(tab) <= 150
  tab.set_frame_rate(10)
  wait(7s)
  expect year(tab) == 600
  tab.set_frame_rate(60)
  tab.click("Replay")
  wait(1s)
  expect 70 <= year(tab) <= 75
}

test "pausing holds the year" {
  tab = playing()
  wait(1s)
  tab.click("Pause")
  paused_at = year(tab)
  wait(5s)
  expect year(tab) == paused_at
  tab.click("Go on")
  wait(1s)
  expect 70 <= year(tab) - paused_at <= 76
}

test "the ages wait while the tab is hidden" {
  tab = playing()
  wait(1s)
  hidden_at = year(tab)
  tab.hide()
  wait(1m)
  tab.show()
  wait(1s)

  // The whole gap counts as a quarter of a second at most, which is 19 years.
  expect 70 <= year(tab) - hidden_at <= 95
}

test "a greeting is drawn as far along its link as light would have got" {
  tab = playing()
  wait(1s)
  tab.click("Pause")
  (start, end) = (number_in(tab, css(".beam"), "x1"), number_in(tab, css(".beam"), "x2"))
  traveled = 100.0 * (number_in(tab, css(".comet"), "cx") - start) / (end - start)
  expect traveled.is_near(F64(year(tab)), 1.5)
}

test "a star is lit only while someone there is listening" {
  set_time_limit(120s)
  tab = playing()
  wait(1s)
  expect tab.texts(css(".star.unborn .name")) == ["Quill"] and tab.count(css(".star.gone")) == 0
  wait(4s)
  expect tab.texts(css(".star.gone .name")) == ["Ember"] and tab.count(css(".star.unborn")) == 0
}

test "changing a link, or starting to, stops the ages" {
  set_time_limit(120s)
  tab = playing()
  wait(1s)
  tab.click(each("Quill", "Undo", "Remove the link of 100 years between Ember and Vesper"))
  tab.set_frame_rate(4)
  wait(10s)
  expect tab.count(css(".year, .comet, .trail")) == 0 and tab.is_visible("Play the ages")
}

test "there's nothing to play until a link is drawn" {
  tab = open_tab("/")
  expect tab.is_disabled("Play the ages")
  tab.press("p")
  expect tab.count(css(".year")) == 0
  link(tab, "Ember", "Vesper")
  tab.press("p")
  expect tab.is_visible("Pause")
  tab.press("e")
  expect year(tab) == 600
}
