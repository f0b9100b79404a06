// What the page tests have in common.
import json
import test_tabs { BrowserTab, css, open_blank_tab }
import ./layout/chart { Layout }
import ./layout/ruler { Ruler }
import ./place { Place }
import ./rules/cast { Name }
import ./rules/chapters { chapters }
import ./rules/network { Link }
import ./rules/samples { links_in_chapter }
import ./sizes { star_radius }

// With this, a test of many runs can stay in the simulated browser, which is quicker.
pub data NoRuler {}

pub NoRuler is Ruler {
  fn measure_map(self) -> Layout? { none }
}

// Two phones, both sides of each change of layout, and the windows that leave the map least room.
// The last three keep the map's size as its lettering grows, and then enlarge it.
pub const window_sizes: List<(Int, Int)> = [
  (360, 740), (390, 800), (640, 800), (641, 800), (900, 900), (901, 620), (901, 1000), (1200, 620),
  (1200, 750), (1220, 750), (1920, 1080),
]

// Each chapter, and as many made-up skies.
pub const twenty_places: List<Place> = List.filled_by(20, at => {
  if at < chapters.size { :chapter(at + 1) } else { :uncharted(at + 1) }
})

pub fn link(tab: BrowserTab, one: Str, other: Str) {
  tab.click(one)
  tab.click(other)
}

pub fn point_at_star(tab: BrowserTab, star: Str) { tab.point_at(star, star_radius, star_radius) }

// No star is near this, on the sideways map of chapter 1 or 3.
pub fn point_at_empty_sky(tab: BrowserTab) { tab.point_at(css(".chart"), 400.0, 20.0) }

// Puts a finger or the mouse down in the middle of a star.
pub fn hold_star(tab: BrowserTab, star: Str, by_finger: Bool = false) {
  if by_finger {
    tab.finger_down(star, star_radius, star_radius)
  } else {
    point_at_star(tab, star)
    tab.pointer_down()
  }
}

// Moves a finger or the mouse to this far from the target's top left corner.
pub fn move_to(tab: BrowserTab, by_finger: Bool, target: Str, x: F64, y: F64) {
  if by_finger { tab.finger_move(target, x, y) } else { tab.point_at(target, x, y) }
}

// This needs no layout. `meanwhile` runs between the two presses, while the first star is chosen.
pub fn link_by_keyboard(tab: BrowserTab, one: Str, other: Str, meanwhile: fn() = do_nothing) {
  tab.press_in(one, "enter")
  meanwhile()
  tab.press_in(other, "enter")
  expect tab.is_focused(other)
}

pub fn do_nothing() {}

pub fn remove_by_keyboard(tab: BrowserTab, length: Str) {
  tab.press_in(css(".length", text: length), "enter")
}

// Does just what a hint's caption says, as a player would who knew nothing else.
pub fn do_as_hinted(tab: BrowserTab) {
  (to_draw, to_remove) = caption(tab).replace(".", "").cut_text(" First remove the link ")
  if to_remove is some(words) { tab.press_in(css(".length[aria-label$='{words}']"), "enter") }
  ["One", "solution", "links", one, "and", other] =
    to_draw.words().list() else panic("the caption isn't a hint")
  link_by_keyboard(tab, one, other)
}

// The length that's written on each link, in the order that they were drawn.
pub fn lengths(tab: BrowserTab) -> List<Text> { tab.texts(css(".length")) }

pub fn press_goal(tab: BrowserTab, goal: Str) { tab.click(css(".wish", text: goal)) }

// The goals that are lit.
pub fn planned(tab: BrowserTab) -> List<Text> { tab.texts(css(".goal[aria-pressed=true] .wish")) }

// Each note on the map, as in "Halcyon: hears 823".
pub fn notes(tab: BrowserTab) -> List<Text> { after_star_names(tab, ".note") }

// Each distance outside a plan, as in "Lantern: 231 years".
pub fn distances(tab: BrowserTab) -> List<Text> { after_star_names(tab, ".distance") }

fn after_star_names(tab: BrowserTab, selector: Str) -> List<Text> {
  (names, texts) = (tab.texts(css(".star:has({selector}) .name")), tab.texts(css(selector)))
  List.filled_by(texts.size, at => "{names[at]}: {texts[at]}")
}

pub fn caption(tab: BrowserTab) -> Text { tab.texts(css(".caption"))[0] }

pub fn year(tab: BrowserTab) -> Int {
  tab.texts(css(".year b")).join("").to_int() else panic("no year is shown")
}

// An attribute that's a number or a percentage.
pub fn number_in(tab: BrowserTab, target: Str, name: Str) -> F64 {
  text = tab.attribute(target, name) else panic("there's no such attribute")
  text.replace("%", "").to_float() else panic("the attribute isn't a number")
}

pub fn solve_first_chapter(tab: BrowserTab) {
  link(tab, "Ember", "Vesper")
  link(tab, "Vesper", "Quill")
  tab.click("Skip to the end")
}

// Opens a chapter with these links already drawn, the newest last.
pub fn open_chapter(number: Int, links: [(Name, Name)]) -> BrowserTab {
  open_with_links(:chapter(number), links_in_chapter(number, links))
}

// The known solution is drawn, but hasn't been played.
pub fn open_with_solution(place: Place) -> BrowserTab {
  open_with_links(place, place.contents().puzzle.solution.links)
}

// The links come from storage, as on a later visit.
pub fn open_with_links(place: Place, links: List<Link>) -> BrowserTab {
  (kind, number) = match place {
    :chapter(chapter) => ("chapter", chapter)
    :uncharted(sky) => ("sky", sky)
  }

  tab = open_blank_tab()
  tab.store(
    :local,
    "progress",
    `{"links":{"` + "{kind}-{number}" + `":` + json.encode(links) + `}}`,
  )
  tab.visit("/?{kind}={number}")
  tab
}
