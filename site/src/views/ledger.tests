import test_tabs { BrowserTab, css, open_tab }
import ../player { caption, link, open_chapter, open_with_solution, solve_first_chapter }
import ../rules/chapters { chapters }
import ../rules/conversation { exchanges_year_by_year }

with test_tabs

fn entries(tab: BrowserTab) -> List<Text> {
  (years, pairs, replies) =
    (tab.texts(css(".when")), tab.texts(css(".who")), tab.texts(css(".reply")))
  List.filled_by(years.size, at => "{years[at]} {pairs[at]}, {replies[at]}")
}

// Ember listens from 0 to 300, Vesper from 0 to 400, and Quill from 100 to 500. Vesper is 100 years
// from Ember and 117 from Quill.
test "the ages end with who heard whom, and who got an answer" {
  tab = open_tab("/")
  solve_first_chapter(tab)
  expect entries(tab) == [
    "100 Vesper heard Ember, answered 200",
    "100 Ember heard Vesper, answered 200",
    "117 Quill heard Vesper, answered 234",
    "217 Quill heard Ember, no answer",
    "217 Vesper heard Quill, answered 334",
  ]
  expect tab.is_visible("5 heard, 4 answered")
}

test "the list has the greetings that were relayed, and those that no goal is about" {
  tab = open_tab("/?chapter=2")
  link(tab, "Halcyon", "Quill")
  expect caption(tab)
    == "A link's number is the years that it takes. Press the number to remove it."
  link(tab, "Halcyon", "Marrow")
  link(tab, "Halcyon", "Tern")
  tab.click("Skip to the end")
  expect entries(tab) == [
    "431 Quill heard Halcyon, answered 862",
    "631 Halcyon heard Quill, answered 1062",
    "1429 Tern heard Quill, no answer",
    "1470 Halcyon heard Marrow, no answer",
    "1798 Halcyon heard Tern, answered 2596",
    "2268 Tern heard Marrow, no answer",
  ]
}

test "the list gives nothing away before its year" {
  tab = open_tab("/")
  link(tab, "Ember", "Vesper")
  link(tab, "Vesper", "Quill")
  tab.type("Year", "99")
  expect entries(tab).is_empty() and tab.is_visible("Nobody, so far.")
  tab.type("Year", "200")
  expect entries(tab) == [
    "100 Vesper heard Ember, answered 200",
    "100 Ember heard Vesper, answered 200",
    "117 Quill heard Vesper, waiting",
  ]
  expect tab.is_visible("3 heard, 2 answered")
}

test "an opened line tells of an answer only from the year that it gets home" {
  tab = open_chapter(1, [(:ember, :vesper), (:vesper, :quill)])
  tab.type("Year", "117")
  tab.click(css(".who", text: "Quill heard Vesper"))
  expect tab.texts(css(".letters p")) == ["Heard in 117."]
  tab.type("Year", "233")
  expect tab.texts(css(".letters p")) == ["Heard in 117."]
  tab.type("Year", "234")
  expect tab.texts(css(".letters p")) == ["Heard in 117.", "The answer came in 234."]
  tab.type("Year", "233")
  expect tab.texts(css(".letters p")) == ["Heard in 117."]
}

test "an opened line tells of a lost answer only once the ages have ended" {
  tab = open_chapter(1, [(:ember, :vesper), (:vesper, :quill)])
  heard = "Heard in 217, by way of Vesper."
  tab.type("Year", "217")
  tab.click(css(".who", text: "Quill heard Ember"))
  for year in [217, 433, 599] {
    tab.type("Year", "{year}")
    expect tab.texts(css(".letters p")) == [heard]
  }

  // It's no secret after that, even when looking back.
  for year in [600, 217] {
    tab.type("Year", "{year}")
    expect tab.texts(css(".letters p"))
      == [heard, "The answer reached Ember 134 years too late, in 434."]
  }
}

test "the last chapter's list shows what the model has had, just before and after each event" {
  set_time_limit(120s)
  network = chapters[9].puzzle.solution
  names = network.stars.map(star => star.name.title)
  exchanges = exchanges_year_by_year(network)
  expect exchanges.count(it => names[it.hearer] == "Nacre") >= 2

  tab = open_with_solution(:chapter(10))
  events = exchanges.map(it => it.heard) + exchanges.filter_map(it => it.answered)
  for year in events.flat_map(event => [event - 1, event]).sorted() + [3300] {
    tab.type("Year", "{year}")
    expected = exchanges.filter(it => it.heard <= year).map(it => {
      reply = match it.answered {
        some(answered) if answered <= year => "answered {answered}"
        else => if year == 3300 { "no answer" } else { "waiting" }
      }

      "{it.heard} {names[it.hearer]} heard {names[it.greeter]}, {reply}"
    })

    expect entries(tab) == expected
    answers = expected.count(line => line.contains("answered"))
    expect tab.texts(css(".tally")) == ["{expected.size} heard, {answers} answered"]
  }
}

test "the list says so if nobody heard anybody" {
  tab = open_tab("/?chapter=4")
  link(tab, "Tern", "Quill")
  tab.click("Skip to the end")
  expect tab.is_visible("Nobody heard anybody.") and tab.is_visible("0 heard, 0 answered")
}

test "pressing an entry shows what was said, and picks that conversation until a link changes" {
  tab = open_tab("/")
  solve_first_chapter(tab)
  expect tab.count(css(".journey")) == 3
  tab.click(css(".who", text: "Quill heard Ember"))
  expect tab.texts(css(".letters > *")) == [
    "Is anyone else awake?",
    "Heard in 217, by way of Vesper.",
    "Received, filed, and read aloud twice.",
    "The answer reached Ember 134 years too late, in 434.",
  ]
  expect tab.count(css(".journey")) == 4 and tab.count(css(".cross")) == 1

  tab.click("Undo")
  tab.click("Redo")
  tab.click("Skip to the end")
  expect tab.count(css(".letters")) == 0 and tab.count(css(".journey")) == 3
}

test "a picked line lets go when the timeline goes back before it" {
  tab = open_chapter(1, [(:ember, :vesper), (:vesper, :quill)])
  tab.type("Year", "250")
  tab.click(css(".who", text: "Quill heard Vesper"))
  tab.type("Year", "117")
  expect tab.texts(css("[aria-pressed=true] .who")) == ["Quill heard Vesper"]
  tab.type("Year", "50")
  expect tab.texts(css(".caption span")) == ["Ember wakes, and calls out."]
  tab.type("Year", "250")
  expect tab.is_visible("Quill heard Vesper") and tab.count(css("[aria-pressed=true]")) == 0
}

test "once the ages have ended, a picked line stays, however far back the timeline goes" {
  tab = open_chapter(1, [(:ember, :vesper), (:vesper, :quill)])
  tab.click("Skip to the end")
  tab.click(css(".who", text: "Quill heard Vesper"))
  tab.type("Year", "50")
  expect tab.texts(css("[aria-pressed=true] .who")) == ["Quill heard Vesper"]
}

test "any picked line that leaves the list leaves no trace, unless it picked a goal too" {
  (tab, plain) = (open_chapter(1, [(:ember, :vesper), (:vesper, :quill)]), open_tab("/"))
  tab.type("Year", "599")
  at = each(0..5)
  line = tab.texts(css(".who"))[at]
  heard = tab.texts(css(".when"))[at].to_int() else panic("a line has a year")
  tab.click(css(".who", text: line))
  for either in [tab, plain] { either.type("Year", "{heard - 1}") }
  if line == "Vesper heard Ember" {
    plain.click(css(".wish", text: "Ember gets an answer from Vesper"))
  }

  shown = css("[aria-pressed=true], .caption, .trail, .journey")
  expect tab.texts(shown) == plain.texts(shown)
}

test "a picked goal stays picked before its year" {
  tab = open_chapter(1, [(:ember, :vesper), (:vesper, :quill)])
  goal = each("Ember gets an answer from Vesper", "Ember is heard by Quill")
  tab.type("Year", "250")
  tab.click(css(".wish", text: goal))
  tab.type("Year", "50")
  expect tab.texts(css("[aria-pressed=true] .wish")) == [goal]
}
