// The hint that's showing.
import ./editor { editor }
import ./rules/hint { link_to_draw, link_to_remove }
import ./rules/network { Link }
import ./rules/puzzle { Puzzle }

pub helper hinter(puzzle: Puzzle, links: editor) {
  // It's none while there's no hint.
  pub var to_draw: Link? = none

  // A hint is only ever for a link that's missing, on a sky that isn't won yet.
  tested claim if @to_draw is some(link) {
    not links.network.links.has(link) and not links.would_win
  }

  // The link that a hint says to remove first, when there's none left to draw.
  pub live to_remove = link_to_remove(puzzle, links.network)

  pub fn give() { @to_draw = link_to_draw(puzzle, links.network) }

  pub fn drop_if_not_needed() {
    if @to_draw is some(link) and (links.network.links.has(link) or links.would_win) {
      @to_draw = none
    }
  }
}
