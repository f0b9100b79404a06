import test_tabs { BrowserTab, css, open_tab, role }
import ../player { NoRuler, lengths, link, link_by_keyboard, remove_by_keyboard }
import ../ruler { Ruler }

with test_tabs

test "the help opens from its button or its key, and keeps the game's keys while it's open" {
  tab = open_tab("/")
  link(tab, "Ember", "Vesper")
  if each(true, false) { tab.click("How to play") } else { tab.press("?") }
  expect tab.has_text(role(:dialog), "Play or pause the ages")
  expect tab.has_text(role(:dialog), "While drawing, press a goal to plan it.")
  expect tab.has_text(role(:dialog), "With no links left, a new link replaces your newest")
  tab.press("ctrl+z")
  tab.click("Back to the stars")
  expect tab.count(role(:dialog)) == 0 and lengths(tab) == ["100"]
}

test "on a phone, the help opens at its top" {
  tab = open_tab("/")
  tab.resize(360, 740)
  tab.click("How to play")
  expect tab.bounding_box(css("#help-heading")).y > tab.bounding_box(role(:dialog)).y
}

test "a hint shows one link that's missing, until it's drawn" {
  tab = open_tab("/?chapter=3")
  tab.click("Hint")
  tab.click("Hint")
  expect tab.is_visible("One solution links Lantern and Halcyon.") and tab.count(css(".hint")) == 1
  link(tab, "Lantern", "Halcyon")
  expect tab.count(css(".hint")) == 0
  link(tab, "Tern", "Nacre")
  tab.click("Hint")
  expect tab.is_visible(
    "One solution links Halcyon and Nacre. First remove the link between Tern and Nacre."
  )
}

test "there's no hint for links that already work, even if they aren't the ones that it knows" {
  tab = open_tab("/")
  link(tab, "Ember", "Vesper")
  link(tab, "Ember", "Quill")
  tab.click("Hint")
  expect tab.is_visible("These links will do. Play the ages!") and tab.count(css(".hint")) == 0
}

test "a hint goes when another tab draws its link" {
  (tab, other) = (open_tab("/?chapter=3"), open_tab("/?chapter=3"))
  tab.click("Hint")
  expect tab.count(css(".hint")) == 1
  link(other, "Lantern", "Halcyon")
  expect lengths(tab) == ["823"] and tab.count(css(".hint")) == 0
}

test "a hint goes when the player finds another solution" {
  tab = open_tab("/")
  link(tab, "Ember", "Vesper")
  tab.click("Hint")
  expect tab.is_visible("One solution links Vesper and Quill.")
  link(tab, "Ember", "Quill")
  expect tab.texts(css(".caption")) == ["Every link is drawn. Play the ages, and see who hears."]
  expect tab.count(css(".hint")) == 0
}

// The first chapter has three links to choose from, and two solutions.
table Side | one: Str | other: Str | length: Str {
  short    | "Ember"  | "Vesper"   | "100"
  far      | "Vesper" | "Quill"    | "117"
  long     | "Ember"  | "Quill"    | "181"
}

type Move = hint | toggle(Side) | toggle_elsewhere(Side) | undo | redo
type Moves = List<Move> where it.size <= 8

fn toggle(tab: BrowserTab, side: Side) {
  if lengths(tab).has(side.length) {
    remove_by_keyboard(tab, side.length)
  } else {
    link_by_keyboard(tab, side.one, side.other)
  }
}

test "however the links change, a hint that's showing is still good advice" (moves: Moves)
    with Ruler = NoRuler {} {
  set_time_limit(120s)
  (tab, elsewhere) = (open_tab("/"), open_tab("/"))
  toggle(tab, :short)
  for move in [Move.hint] + moves {
    match move {
      :hint => tab.press("h")
      :toggle(side) => toggle(tab, side)
      :toggle_elsewhere(side) => toggle(elsewhere, side)
      :undo => tab.press("ctrl+z")
      :redo => tab.press("ctrl+shift+z")
    }

    drawn = lengths(tab)
    is_won = drawn.size == 2 and drawn.has("100")
    hinted = Side.all.filter(it => tab.has_text(css(".caption"), "links {it.one} and {it.other}."))
    expect tab.count(css(".hint")) == hinted.size
    expect hinted.all(side => not is_won and not drawn.has(side.length))
    if move == :hint and not is_won { expect hinted.size == 1 }
  }
}
