// What Hint says, and where it leads.
import random
import test_tabs { BrowserTab, css, open_tab }
import ./layout/ruler { Ruler }
import ./player {
  NoRuler, caption, do_as_hinted, lengths, link, link_by_keyboard, open_with_links,
  remove_by_keyboard, twenty_places, year,
}
import ./rules/samples { attempt_at }

with test_tabs

const will_do = "These links will do. Play the ages!"

test "a hint shows one link that's missing, until it's drawn" {
  tab = open_tab("/?chapter=3")
  tab.click("Hint")
  tab.click("Hint")
  expect tab.is_visible("One solution links Lantern and Halcyon.") and tab.count(css(".hint")) == 1
  link(tab, "Lantern", "Halcyon")
  expect tab.count(css(".hint")) == 0
  link(tab, "Tern", "Nacre")
  tab.click("Hint")
  expect tab.is_visible(
    "One solution links Halcyon and Nacre. First remove the link between Tern and Nacre."
  )
}

test "there's no hint for links that already work, even if they aren't the ones that it knows" {
  tab = open_tab("/")
  link(tab, "Ember", "Vesper")
  link(tab, "Ember", "Quill")
  tab.click("Hint")
  expect tab.is_visible(will_do) and tab.count(css(".hint")) == 0
}

test "a hint goes when another tab draws its link" {
  (tab, other) = (open_tab("/?chapter=3"), open_tab("/?chapter=3"))
  tab.click("Hint")
  expect tab.count(css(".hint")) == 1
  link(other, "Lantern", "Halcyon")
  expect lengths(tab) == ["823"] and tab.count(css(".hint")) == 0
}

test "a hint goes when the player finds another solution" {
  tab = open_tab("/")
  link(tab, "Ember", "Vesper")
  tab.click("Hint")
  expect tab.is_visible("One solution links Vesper and Quill.")
  link(tab, "Ember", "Quill")
  expect tab.texts(css(".caption")) == ["Every link is drawn. Play the ages, and see who hears."]
  expect tab.count(css(".hint")) == 0
}

test "with no links left, a hint names the link to remove, and that follows the links" {
  tab = open_tab("/?chapter=3")
  link(tab, "Lantern", "Tern")
  link(tab, "Lantern", "Halcyon")
  tab.click("Hint")
  both = "One solution links Halcyon and Nacre. First remove the link between Lantern and Tern."
  expect caption(tab) == both and lengths(tab) == ["581", "823"]
  tab.click(css(".length", text: "581"))
  expect caption(tab) == "One solution links Halcyon and Nacre."
  tab.click("Undo")
  expect caption(tab) == both
  tab.click("Redo")
  link(tab, "Halcyon", "Nacre")
  tab.click("Hint")
  expect lengths(tab) == ["823", "346"] and tab.is_visible(will_do)
}

test "hints name the links that aren't in their solution, the newest first" {
  tab = open_tab("/?chapter=4")
  link(tab, "Vesper", "Quill")
  link(tab, "Quill", "Tern")
  link(tab, "Vesper", "Ember")
  tab.click("Hint")
  expect caption(tab)
    == "One solution links Ember and Marrow. First remove the link between Quill and Tern."
  tab.click(css(".length", text: "706"))
  link(tab, "Ember", "Marrow")
  tab.click("Hint")
  expect caption(tab)
    == "One solution links Vesper and Marrow. First remove the link between Vesper and Quill."
  tab.click(css(".length", text: "793"))
  link(tab, "Vesper", "Marrow")
  expect lengths(tab) == ["337", "496", "690"]
  tab.click("Skip to the end")
  expect tab.texts(css(".goal.met small")) == ["Heard in 833. The answer came in 1523."]
  expect tab.texts(css(".stop.solved")) == ["4"]
}

test "a new link still replaces the newest, whichever a hint names, and the hint then follows" {
  tab = open_tab("/?chapter=3")
  link(tab, "Lantern", "Tern")
  link(tab, "Lantern", "Halcyon")
  tab.click("Hint")
  link(tab, "Nacre", "Tern")
  expect lengths(tab) == ["581", "271"]
  expect caption(tab)
    == "One solution links Halcyon and Nacre. First remove the link between Tern and Nacre."
}

test "Hint goes back to drawing, and its link stays until Hint is pressed again" {
  tab = open_tab("/?chapter=3")
  link(tab, "Lantern", "Halcyon")
  tab.type("Year", "500")
  expect year(tab) == 500
  tab.click("Hint")
  expect tab.count(css(".year")) == 0 and tab.is_visible("Play the ages")
  expect caption(tab) == "One solution links Halcyon and Nacre."
  tab.click("Clear the links")
  expect caption(tab) == "One solution links Halcyon and Nacre."
  tab.click("Hint")
  expect caption(tab) == "One solution links Lantern and Halcyon."
}

test "with links that win, Hint leaves the year alone and solves nothing" {
  tab = open_tab("/?chapter=3")
  link(tab, "Lantern", "Halcyon")
  link(tab, "Halcyon", "Nacre")
  tab.type("Year", "500")
  tab.click("Hint")
  expect tab.texts(css(".toast > :first-child")) == [will_do]
  expect year(tab) == 500 and tab.count(css(".stop.solved")) == 0
}

// The first chapter has three links to choose from, and two solutions.
table Side | one: Str | other: Str | length: Str {
  short    | "Ember"  | "Vesper"   | "100"
  far      | "Vesper" | "Quill"    | "117"
  long     | "Ember"  | "Quill"    | "181"
}

type Move = hint | toggle(Side) | toggle_elsewhere(Side) | undo | redo
type Moves = List<Move> where it.size <= 8

fn toggle(tab: BrowserTab, side: Side) {
  if lengths(tab).has(side.length) {
    remove_by_keyboard(tab, side.length)
  } else {
    link_by_keyboard(tab, side.one, side.other)
  }
}

test "however the links change, a hint that's showing is still good advice" (moves: Moves)
    with Ruler = NoRuler {} {
  set_time_limit(120s)
  (tab, elsewhere) = (open_tab("/"), open_tab("/"))
  toggle(tab, :short)
  for move in [Move.hint] + moves {
    match move {
      :hint => tab.press("h")
      :toggle(side) => toggle(tab, side)
      :toggle_elsewhere(side) => toggle(elsewhere, side)
      :undo => tab.press("ctrl+z")
      :redo => tab.press("ctrl+shift+z")
    }

    drawn = lengths(tab)
    is_won = drawn.size == 2 and drawn.has("100")
    hinted = Side.all.filter(it => tab.has_text(css(".caption"), "links {it.one} and {it.other}."))
    expect tab.count(css(".hint")) == hinted.size
    expect hinted.all(side => not is_won and not drawn.has(side.length))
    if move == :hint and not is_won { expect hinted.size == 1 }
  }
}

test "from any links, doing what Hint says wins, with no more hints than the sky has links"
    with Ruler = NoRuler {} {
  set_time_limit(120s)
  (at, is_planning) = (each(0..twenty_places.size), each(false, true))
  var rng = random.new(2 * (at + 1) + Int(is_planning))
  puzzle = twenty_places[at].contents().puzzle
  var links = attempt_at(puzzle.solution, edit rng).links
  rng.shuffle(edit links)
  tab = open_with_links(twenty_places[at], links)
  if is_planning { tab.press_in(css("li:first-child > .goal"), "enter") }
  tab.press_in("Hint", "enter")
  for _ in 0..puzzle.solution.budget {
    if tab.is_visible(will_do) { break }
    do_as_hinted(tab)
    tab.press("h")
  }

  expect tab.is_visible(will_do)
  tab.press("e")
  expect tab.is_visible("Just in time.")
}
