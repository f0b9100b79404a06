import json
import test_tabs { css, open_blank_tab, open_tab }
import ./layout/ruler { Ruler }
import ./player {
  NoRuler, lengths, link, link_by_keyboard, number_in, open_chapter, solve_first_chapter,
}
import ./rules/samples { links_in_chapter }

with test_tabs

test "each chapter keeps its links, as they were after the last undo" {
  tab = open_tab("/")
  link(tab, "Ember", "Quill")
  link(tab, "Ember", "Vesper")
  tab.click("Undo")
  tab.click("Chapter 3: The Long Way Round")
  link(tab, "Lantern", "Nacre")
  tab.reload()
  expect lengths(tab) == ["777"]
  tab.click("Chapter 1: First Light")
  expect lengths(tab) == ["181"]
}

test "removing, clearing and redoing are saved too" {
  tab = open_chapter(1, [(:ember, :vesper), (:vesper, :quill)])
  other = open_tab("/")
  for (button, left) in [
    ("Remove the link of 100 years between Ember and Vesper", "117"),
    ("Clear the links", ""),
    ("Undo", "117"),
    ("Redo", ""),
  ] {
    tab.click(button)
    other.reload()
    expect lengths(other).join(" ") == left
  }
}

test "each made-up sky keeps its own links, apart from the chapter with the same number" {
  tab = open_tab("/?sky=7")
  link(tab, "Halcyon", "Vesper")
  for address in ["/?sky=70", "/?chapter=7", "/?sky=8"] {
    tab.visit(address)
    expect lengths(tab).is_empty()
  }

  names = tab.texts(css(".star .name"))
  link(tab, names[1], names[2])
  drawn = lengths(tab)
  tab.visit("/?sky=7")
  expect lengths(tab) == ["389"]
  tab.visit("/?sky=8")
  expect drawn.size == 1 and lengths(tab) == drawn
}

test "what the first version saved is still understood" {
  tab = open_blank_tab()
  links = `{"chapter-3":[{"a":0,"b":3}],"sky-7":[{"a":1,"b":2},{"a":0,"b":1}]}`
  tab.store(
    :local,
    "progress",
    `{"links":` + links + `,"solved":["chapter-1","sky-2","chapter-3"]}`,
  )
  tab.visit("/")
  expect tab.is_visible("Chapter 2 of 10") and tab.texts(css(".stop.solved")) == ["1", "3"]
  tab.visit("/?chapter=3")
  expect lengths(tab) == ["777"]
  tab.visit("/?sky=7")
  expect lengths(tab) == ["327", "389"]
}

test "the game starts afresh if what was saved can't be read" {
  tab = open_blank_tab()
  link_list = each(`[{"a":1,"b":1}]`, `[{"a":-1,"b":1}]`, `[{"a":0,`)
  tab.store(:local, "progress", `{"links":{"chapter-1":` + link_list + `}}`)
  tab.visit("/")
  expect tab.is_visible("2 links left")
  link(tab, "Ember", "Vesper")
  tab.reload()
  expect lengths(tab) == ["100"]
}

test "one saved link that can't be read doesn't cost the player the other skies" {
  tab = open_blank_tab()
  links = `{"chapter-3":[{"a":0,"b":3}],"sky-5":[{"a":1,"b":1}]}`
  tab.store(:local, "progress", `{"links":` + links + `,"solved":["chapter-1"]}`)
  tab.visit("/?chapter=3")
  expect lengths(tab) == ["777"] and tab.texts(css(".stop.solved")) == ["1"]
}

// What another version of the page, or someone's hand, might leave where it doesn't belong.
table Junk | text: Str {
  nothing  | "null"
  number   | "7"
  no_end   | `{"a":1}`
  one_star | `{"a":1,"b":1}`
  negative | `{"a":-1,"b":1}`
  named    | `{"a":"Ember","b":"Quill"}`
}

type Saved<T> = sound(T) | junk(Junk)

fn text_of<T>(saved: Saved<T>, write: fn(T) -> Text) -> Text {
  match saved {
    :sound(value) => write(value)
    :junk(junk) => junk.text
  }
}

fn list_of(items: [Text]) -> Text { "[" + items.join(",") + "]" }

test "whatever else is damaged, each link and solved mark that can be read is kept" (
  skies: List<Saved<List<Saved<Link>>>>,
  marks: List<Saved<u8>>,
) with Ruler = NoRuler {} {
  set_time_limit(120s)
  var kept = Progress {}, members = List<Text>()
  for number, sky in skies {
    text = text_of(sky, links => list_of(links.map(it => text_of(it, json.encode<Link>))))
    members.push("\"sky-{number}\":{text}")
    if sky is :sound(links) {
      kept.links["sky-{number}"] =
        links.filter_map(it => if it is :sound(link) { link } else { none })
    }
  }

  solved = list_of(marks.map(mark => text_of(mark, number => "\"sky-{number}\"")))
  kept.solved = marks.filter_map(mark => if mark is :sound(number) { "sky-{number}" } else { none })

  // The first link that's drawn saves all that the page has kept.
  tab = open_blank_tab()
  tab.store(:local, "progress", `{"links":{` + members.join(",") + `},"solved":` + solved + `}`)
  tab.visit("/?chapter=1")
  link_by_keyboard(tab, "Ember", "Vesper")
  kept.links["chapter-1"] = links_in_chapter(1, [(:ember, :vesper)])
  expect tab.stored(:local, "progress") == json.encode(kept)
}

test "the links and the solved marks are each kept if the other can't be read at all" {
  junk = each(Junk.all).text
  tab = open_blank_tab()
  tab.store(:local, "progress", `{"links":` + junk + `,"solved":["chapter-1"]}`)
  tab.visit("/")
  expect tab.texts(css(".stop.solved")) == ["1"]
  tab.store(:local, "progress", `{"links":{"chapter-1":[{"a":0,"b":1}]},"solved":` + junk + `}`)
  tab.reload()
  expect lengths(tab) == ["100"]
}

test "a solved chapter is marked, and the next visit starts after it" {
  tab = open_tab("/")
  solve_first_chapter(tab)
  expect tab.is_visible("Chapter 1 of 10") and tab.texts(css(".stop.solved")) == ["1"]
  tab.reload()
  expect tab.is_visible("Chapter 2 of 10")
  expect tab.is_visible("Chapter 1: First Light, solved")
}

test "a made-up sky is marked once its ages end with every goal met, and stays so" {
  tab = open_tab("/?sky=12")
  link(tab, "Nacre", "Vesper")
  link(tab, "Vesper", "Marrow")
  link(tab, "Marrow", "Lantern")
  tab.click("Skip to the end")
  link(tab, "Sable", "Marrow")
  tab.type("Year", "{number_in(tab, "Year", "max").to_int_clamped() - 1}")
  expect not tab.is_visible("Solved")
  tab.click("Skip to the end")
  expect tab.texts(css(".briefing .eyebrow")) == ["Sky 12 Solved"]
  tab.click("Clear the links")
  tab.reload()
  expect tab.is_visible("Solved") and lengths(tab).is_empty()
  tab.visit("/?sky=13")
  expect tab.texts(css(".briefing .eyebrow")) == ["Sky 13"]
}

test "a mark that was saved earlier shows beside a made-up sky's heading, and no other" {
  tab = open_blank_tab()
  tab.store(:local, "progress", `{"solved":["chapter-1","sky-2"]}`)
  for (address, heading) in [
    ("/?sky=2", "Sky 2 Solved"), ("/?sky=1", "Sky 1"), ("/?chapter=1", "Chapter 1 of 10"),
  ] {
    tab.visit(address)
    expect tab.texts(css(".briefing .eyebrow")) == [heading]
  }
}

test "a visit starts at the first chapter that isn't solved, or else at the last" {
  count = each(8, 9, 10)
  tab = open_blank_tab()
  solved = List.filled_by(count, at => "\"chapter-{at + 1}\"").join(",")
  tab.store(:local, "progress", `{"solved":[` + solved + `]}`)
  tab.visit("/")
  expect tab.is_visible(if count == 8 { "Chapter 9 of 10" } else { "Chapter 10 of 10" })
}

test "a chapter isn't solved by a miss, or by links that were never played" {
  tab = open_tab("/")
  link(tab, "Ember", "Vesper")
  tab.click("Skip to the end")
  link(tab, "Vesper", "Quill")
  expect tab.count(css(".stop.solved")) == 0
}

test "saved links can't get round the limit" {
  tab = open_blank_tab()
  links = `[{"a":0,"b":9},{"a":0,"b":1},{"a":0,"b":1},{"a":0,"b":2},{"a":1,"b":2}]`
  tab.store(:local, "progress", `{"links":{"chapter-1":` + links + `}}`)
  tab.visit("/")
  expect lengths(tab) == ["100", "181"]
}

test "two tabs don't lose each other's chapters" {
  (one, other) = (open_tab("/"), open_tab("/?chapter=3"))
  solve_first_chapter(one)
  link(other, "Lantern", "Nacre")
  expect other.texts(css(".stop.solved")) == ["1"]
  one.visit("/?chapter=3")
  expect lengths(one) == ["777"]
  other.visit("/?chapter=1")
  expect lengths(other) == ["100", "117"]
}

test "two tabs on one chapter show the same links, and neither can undo the other's" {
  (one, other) = (open_tab("/"), open_tab("/"))
  link(one, "Ember", "Vesper")
  link(other, "Vesper", "Quill")
  expect lengths(one) == ["100", "117"] and lengths(other) == ["100", "117"]
  expect one.is_disabled("Undo")
}

test "a link from another tab stops the ages here, so that it can't win a sky unplayed" {
  (one, other) = (open_chapter(1, [(:ember, :vesper)]), open_tab("/"))
  one.click("Skip to the end")
  expect one.count(css(".verdict")) == 1
  link(other, "Vesper", "Quill")
  expect lengths(one) == ["100", "117"] and one.count(css(".verdict, .year, .stop.solved")) == 0
}

test "the game goes on when nothing can be saved" {
  tab = open_tab("/")
  tab.set_storage_full(true)
  solve_first_chapter(tab)
  expect tab.is_visible("Just in time.")
}
