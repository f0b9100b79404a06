// What Hint says, and where it leads.
import random
import test_tabs { BrowserTab, css, open_tab }
import ./player { NoRuler, caption, do_as_hinted, lengths, link, open_with_links, year }
import ./ruler { Ruler }
import ./rules/chapters { chapters }
import ./rules/conversation { attempt_at }
import ./rules/uncharted { uncharted }

with test_tabs
with Ruler = NoRuler {}

const will_do = "These links will do. Play the ages!"

fn remove(tab: BrowserTab, length: Str) { tab.click(css(".length", text: length)) }

test "with no links left, a hint names the link to remove, and that follows the links" {
  tab = open_tab("/?chapter=3")
  link(tab, "Lantern", "Tern")
  link(tab, "Lantern", "Halcyon")
  tab.click("Hint")
  both = "One solution links Halcyon and Nacre. First remove the link between Lantern and Tern."
  expect caption(tab) == both and lengths(tab) == ["581", "823"]
  remove(tab, "581")
  expect caption(tab) == "One solution links Halcyon and Nacre."
  tab.click("Undo")
  expect caption(tab) == both
  tab.click("Redo")
  link(tab, "Halcyon", "Nacre")
  tab.click("Hint")
  expect lengths(tab) == ["823", "346"] and tab.is_visible(will_do)
}

test "hints name the links that aren't in their solution, the newest first" {
  tab = open_tab("/?chapter=4")
  link(tab, "Vesper", "Quill")
  link(tab, "Quill", "Tern")
  link(tab, "Vesper", "Ember")
  tab.click("Hint")
  expect caption(tab)
    == "One solution links Ember and Marrow. First remove the link between Quill and Tern."
  remove(tab, "706")
  link(tab, "Ember", "Marrow")
  tab.click("Hint")
  expect caption(tab)
    == "One solution links Vesper and Marrow. First remove the link between Vesper and Quill."
  remove(tab, "793")
  link(tab, "Vesper", "Marrow")
  expect lengths(tab) == ["337", "496", "690"]
  tab.click("Skip to the end")
  expect tab.texts(css(".goal.met small")) == ["Heard in 833. The answer came in 1523."]
  expect tab.texts(css(".stop.solved")) == ["4"]
}

test "a new link still replaces the newest, whichever a hint names, and the hint then follows" {
  tab = open_tab("/?chapter=3")
  link(tab, "Lantern", "Tern")
  link(tab, "Lantern", "Halcyon")
  tab.click("Hint")
  link(tab, "Nacre", "Tern")
  expect lengths(tab) == ["581", "271"]
  expect caption(tab)
    == "One solution links Halcyon and Nacre. First remove the link between Tern and Nacre."
}

test "Hint goes back to drawing, and its link stays until Hint is pressed again" {
  tab = open_tab("/?chapter=3")
  link(tab, "Lantern", "Halcyon")
  tab.type("Year", "500")
  expect year(tab) == 500
  tab.click("Hint")
  expect tab.count(css(".year")) == 0 and tab.is_visible("Play the ages")
  expect caption(tab) == "One solution links Halcyon and Nacre."
  tab.click("Clear the links")
  expect caption(tab) == "One solution links Halcyon and Nacre."
  tab.click("Hint")
  expect caption(tab) == "One solution links Lantern and Halcyon."
}

test "with links that win, Hint leaves the year alone and solves nothing" {
  tab = open_tab("/?chapter=3")
  link(tab, "Lantern", "Halcyon")
  link(tab, "Halcyon", "Nacre")
  tab.type("Year", "500")
  tab.click("Hint")
  expect tab.texts(css(".toast > :first-child")) == [will_do]
  expect year(tab) == 500 and tab.count(css(".stop.solved")) == 0
}

test "from any links, doing what Hint says wins, with no more hints than the sky has links" {
  set_time_limit(120s)
  (number, is_planning) = (each(1..=20), each(false, true))
  var rng = random.new(2 * number + Int(is_planning))
  is_chapter = number <= chapters.size
  puzzle = if is_chapter { chapters[number - 1].puzzle } else { uncharted(number) }
  var links = attempt_at(puzzle.solution, edit rng).links
  rng.shuffle(edit links)
  tab = open_with_links(if is_chapter { :chapter(number) } else { :uncharted(number) }, links)
  if is_planning { tab.press_in(css("li:first-child > .goal"), "enter") }
  tab.press_in("Hint", "enter")
  for _ in 0..puzzle.solution.budget {
    if tab.is_visible(will_do) { break }
    do_as_hinted(tab)
    tab.press("h")
  }

  expect tab.is_visible(will_do)
  tab.press("e")
  expect tab.is_visible("Just in time.")
}
