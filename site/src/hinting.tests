// What Hint says, and where it leads.
import test_tabs { BrowserTab, css, open_tab }
import ./player { NoRuler, caption, lengths, link }
import ./ruler { Ruler }

with test_tabs
with Ruler = NoRuler {}

const will_do = "These links will do. Play the ages!"

fn remove(tab: BrowserTab, length: Str) { tab.click(css(".length", text: length)) }

test "with no links left, a hint names the link to remove, and that follows the links" {
  tab = open_tab("/?chapter=3")
  link(tab, "Lantern", "Tern")
  link(tab, "Lantern", "Halcyon")
  tab.click("Hint")
  both = "One solution links Halcyon and Nacre. First remove the link between Lantern and Tern."
  expect caption(tab) == both and lengths(tab) == ["581", "823"]
  remove(tab, "581")
  expect caption(tab) == "One solution links Halcyon and Nacre."
  tab.click("Undo")
  expect caption(tab) == both
  tab.click("Redo")
  link(tab, "Halcyon", "Nacre")
  tab.click("Hint")
  expect lengths(tab) == ["823", "346"] and tab.is_visible(will_do)
}

test "hints name the links that aren't in their solution, the newest first" {
  tab = open_tab("/?chapter=4")
  link(tab, "Vesper", "Quill")
  link(tab, "Quill", "Tern")
  link(tab, "Vesper", "Ember")
  tab.click("Hint")
  expect caption(tab)
    == "One solution links Ember and Marrow. First remove the link between Quill and Tern."
  remove(tab, "706")
  link(tab, "Ember", "Marrow")
  tab.click("Hint")
  expect caption(tab)
    == "One solution links Vesper and Marrow. First remove the link between Vesper and Quill."
  remove(tab, "793")
  link(tab, "Vesper", "Marrow")
  expect lengths(tab) == ["337", "496", "690"]
  tab.click("Skip to the end")
  expect tab.texts(css(".goal.met small")) == ["Heard in 833. The answer came in 1523."]
  expect tab.texts(css(".stop.solved")) == ["4"]
}

test "a new link still replaces the newest, whichever a hint names, and the hint then follows" {
  tab = open_tab("/?chapter=3")
  link(tab, "Lantern", "Tern")
  link(tab, "Lantern", "Halcyon")
  tab.click("Hint")
  link(tab, "Nacre", "Tern")
  expect lengths(tab) == ["581", "271"]
  expect caption(tab)
    == "One solution links Halcyon and Nacre. First remove the link between Tern and Nacre."
}
