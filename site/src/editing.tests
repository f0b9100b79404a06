// Any run of changes to the links, compared with a plain model of them.
import test_tabs { BrowserTab, css, open_tab }
import ./layout/ruler { Ruler }
import ./player { NoRuler, lengths, link_by_keyboard, remove_by_keyboard }

with test_tabs
with Ruler = NoRuler {}

// Chapter 3 allows two of these. Each one's stars are in the order of the timeline's rows.
table Side | one: Str  | other: Str | length: Str {
  longest  | "Lantern" | "Halcyon"  | "823"
  middling | "Lantern" | "Tern"     | "581"
  direct   | "Lantern" | "Nacre"    | "777"
  shortest | "Halcyon" | "Tern"     | "265"
  last_leg | "Halcyon" | "Nacre"    | "346"
}

type Move = draw(Side) | draw_elsewhere(Side) | remove(Side) | undo | redo | reload
type Moves = List<Move> where it.size <= 8

// The links are in the order that they were drawn.
data Model { links: List<Side>, past: List<List<Side>> = [], future: List<List<Side>> = [] }

fn Model.change_to(edit self, links: List<Side>) { self = Model { links, past: @past + [@links] } }

fn Model.draw(edit self, side: Side) {
  if @links.has(side) { return }
  @change_to(if @links.size == 2 { [@links[0], side] } else { @links + [side] })
}

fn Model.make(edit self, move: Move) {
  match move {
    :draw(side) => @draw(side)
    :draw_elsewhere(side) => if not @links.has(side) {
      @draw(side)
      self = Model { links: @links }
    }
    :remove(side) => if @links.has(side) { @change_to(@links.filter(it => it != side)) }
    :undo => if @past.pop() is some(links) { @future.push(replace(edit @links, links)) }
    :redo => if @future.pop() is some(links) { @past.push(replace(edit @links, links)) }
    :reload => self = Model { links: @links }
  }
}

// This starts from the later row, which the notice still has to name second.
fn link_and_check(tab: BrowserTab, side: Side, before: [Side]) {
  link_by_keyboard(tab, side.other, side.one, meanwhile: () => {
    expect tab.texts(css(".length.at-stake")).join("")
      == if before.size == 2 { before[1].length } else { "" }
  })

  if before is [_, newest] and not before.has(side) {
    expect tab.texts(css(".toast:first-child > :first-child"))
      == ["Linked {side.one} and {side.other}, in place of {newest.one} and {newest.other}."]
  }
}

test "the link that's marked and replaced is always the newest, and Undo keeps their order" (
  moves: Moves,
) {
  set_time_limit(120s)
  (tab, elsewhere) = (open_tab("/?chapter=3"), open_tab("/?chapter=3"))
  var model = Model { links: [] }
  for move in [Move.draw(:last_leg), :draw(:longest)] + moves {
    match move {
      :draw(side) => link_and_check(tab, side, model.links)
      :draw_elsewhere(side) => link_and_check(elsewhere, side, model.links)
      :remove(side) => if model.links.has(side) { remove_by_keyboard(tab, side.length) }
      :undo => tab.press("ctrl+z")
      :redo => tab.press("ctrl+shift+z")
      :reload => tab.reload()
    }

    model.make(move)
    expect lengths(tab) == model.links.map(side => "{side.length}")
    expect lengths(elsewhere) == lengths(tab) and tab.count(css(".at-stake")) == 0
  }
}
