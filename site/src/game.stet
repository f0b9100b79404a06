// The state of one sky while it's being played.
import widgets/toasts
import ./rules/network { Link }
import ./rules/puzzle { Puzzle }

pub helper game(puzzle: Puzzle) {
  pub var network = puzzle.with_links([])

  // The star that the next link will start from.
  pub var chosen: Size? = none

  pub live stars = puzzle.solution.stars
  pub live goals = puzzle.goals

  // The first star that's pressed is chosen, and the second is linked to it.
  pub fn press_star(star: Size) {
    if @chosen is some(first) { join(first, star) } else { @chosen = star }
  }

  pub fn choose(star: Size) { @chosen = star }

  pub fn let_go() { @chosen = none }

  pub fn join(one: Size, other: Size) {
    let_go()
    if one == other { return }
    if @network.joins(one, other) {
      toasts.show("Those two are linked already. To remove a link, press its number.")
    } else if not @network.add(Link.between(one, other)) {
      toasts.show("You have no links left. To remove one, press its number.", kind: :warning)
    }
  }

  pub fn remove(link: Link) {
    let_go()
    @network.remove(link)
  }
}
