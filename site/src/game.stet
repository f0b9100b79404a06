// The state of one sky while it's being played.
import extra/undo
import widgets/toasts
import ./rules/network { Link, Network }
import ./rules/puzzle { Puzzle }

pub helper game(puzzle: Puzzle) {
  pub var network = puzzle.with_links([])
  var edits = undo.History<Network>.new()

  // The star that the next link will start from.
  pub var chosen: Size? = none

  pub live stars = puzzle.solution.stars
  pub live goals = puzzle.goals
  pub live has_links = not @network.links.is_empty()
  pub live can_undo = @edits.can_undo()
  pub live can_redo = @edits.can_redo()

  // The first star that's pressed is chosen, and the second is linked to it.
  pub fn press_star(star: Size) {
    if @chosen is some(first) { join(first, star) } else { choose(star) }
  }

  pub fn choose(star: Size) { @chosen = star }

  pub fn let_go() { @chosen = none }

  pub fn join(one: Size, other: Size) {
    let_go()
    if one == other { return }
    var next = copy @network
    if next.add(Link.between(one, other)) {
      change_to(next)
    } else if next.joins(one, other) {
      toasts.show("Those two are linked already. To remove a link, press its number.")
    } else {
      toasts.show("You have no links left. To remove one, press its number.", kind: :warning)
    }
  }

  pub fn remove(link: Link) {
    var next = copy @network
    next.remove(link)
    change_to(next)
  }

  pub fn clear() {
    if @has_links { change_to(puzzle.with_links([])) }
  }

  pub fn undo_edit() {
    if @edits.undo(edit @network) { after_edit() }
  }

  pub fn redo_edit() {
    if @edits.redo(edit @network) { after_edit() }
  }

  fn change_to(next: Network) {
    @edits.record(@network)
    @network = next
    after_edit()
  }

  fn after_edit() { let_go() }
}
