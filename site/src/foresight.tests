// The two promises of a plan, tried on the page itself.
import random
import test_tabs { BrowserTab, css }
import ./layout/ruler { Ruler }
import ./player { NoRuler, lengths, notes, open_with_links, open_with_solution }
import ./rules/chapters { chapters }
import ./rules/network { Link }
import ./rules/samples { attempt_at }

with test_tabs
with Ruler = NoRuler {}

fn press_nth_goal(tab: BrowserTab, at: Int) {
  tab.press_in(css("li:nth-child({at + 1}) > .goal"), "enter")
}

fn note_at(tab: BrowserTab, star: Str) -> Text {
  tab.texts(css(".star[aria-label={star}] .note")).join("")
}

// Plays the ages to their end, and gives the goals that were met.
fn goals_met(tab: BrowserTab) -> List<Text> {
  tab.press("e")
  tab.texts(css(".goal.met .wish"))
}

test "what a plan says of a link is what the ages then show" (seed: Int) {
  set_time_limit(120s)
  var rng = random.new(seed)
  chapter = rng.between(1, 8)
  puzzle = chapters[chapter - 1].puzzle
  attempt = attempt_at(puzzle.solution, edit rng)

  // The last link of an attempt is the one to ask about.
  [.., last] = attempt.links else return
  var earlier: List<Link> = copy attempt.links[..attempt.links.size - 1]
  if earlier.is_empty() { return }

  // Half the time, the links that are left are spent too, so that it replaces one.
  if rng.chance(0.5) {
    others = puzzle.solution.links + attempt_at(puzzle.solution, edit rng).links
    earlier += others.filter(link => link != last)
  }

  ends = rng.sample([last.a, last.b], 2).map(at => attempt.stars[at].name.title)
  tab = open_with_links(:chapter(chapter), earlier)
  met_before = goals_met(tab)
  at = rng.below(puzzle.goals.size)
  press_nth_goal(tab, at)
  tab.press_in(ends[0], "enter")
  follows_answer = puzzle.goals[at].wish == :answered and tab.is_enabled("Answer")
  if follows_answer { tab.press_in("Answer", "enter") }
  tab.focus(ends[1])
  (said, warning) = (note_at(tab, ends[1]), tab.texts(css(".caption"))[0])
  is_marked = tab.count(css(".star[aria-label={ends[1]}] .spoils")) == 1

  tab.press("enter")
  met_after = goals_met(tab)
  spoiled = met_before.filter(goal => not met_after.has(goal))
  expect tab.texts(css(".wish")).filter(goal => warning.contains(goal)) == spoiled
  expect is_marked == not spoiled.is_empty()

  // The list has every greeting that's heard, and the goal tells of the answer that gets home.
  greeter = attempt.stars[puzzle.goals[at].pair.greeter].name.title
  if said == "never sent" and not follows_answer {
    expect not tab.texts(css(".who")).has("{ends[0]} heard {greeter}")
  }

  (year, rest) = said.cut(',')
  if rest is none { return }
  came = if follows_answer {
    if ends[1] != greeter { return }
    tab.has_text(css("li:nth-child({at + 1}) > .goal"), "The answer came in {year}")
  } else {
    tab.texts(css(".entry")).any(line => line.starts_with("{year} {ends[1]} heard {greeter}"))
  }

  expect came == said.ends_with("in time")
}

type Slot = Int where 0 <= it <= 2
type Move = goal(Bool) | look_from(Slot) | answer | greeting | hint
type Moves = List<Move> where it.size <= 6

test "planning never changes the links or what's saved, though they would win" (moves: Moves) {
  set_time_limit(120s)
  puzzle = chapters[0].puzzle
  tab = open_with_solution(:chapter(1))
  saved = tab.stored(:local, "progress")
  press_nth_goal(tab, 0)
  expect notes(tab).size == 3
  for move in moves {
    match move {
      :goal(is_second) => press_nth_goal(tab, Int(is_second))
      :look_from(star) => {
        tab.press("escape")
        tab.press_in(puzzle.solution.stars[star].name.title, "enter")
      }
      :answer => if tab.is_visible("Answer") { tab.press_in("Answer", "enter") }
      :greeting => if tab.is_visible("Greeting") { tab.press_in("Greeting", "enter") }
      :hint => tab.press("h")
    }
  }

  expect lengths(tab) == ["100", "117"] and tab.is_disabled("Undo")
  expect tab.stored(:local, "progress") == saved and tab.count(css(".verdict, .stop.solved")) == 0
}
