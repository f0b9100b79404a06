// The links that the player has drawn on one sky. Each change is saved, and can be undone.
import extra/undo
import widgets/toasts
import ./place { Place }
import ./progress
import ./rules/network { Link, Network }
import ./rules/puzzle { Puzzle, meets_all }
import ./wording { link_words }

// `on.change` is called whenever the links have changed, here or in another tab.
pub helper editor(place: Place, puzzle: Puzzle, on.change) {
  pub var network = puzzle.with_links(progress.links_at(place))
  var edits = undo.History<Network>.new()

  pub live can_undo = @edits.can_undo()
  pub live can_redo = @edits.can_redo()
  pub live would_win = meets_all(puzzle.goals, @network)

  live saved = puzzle.with_links(progress.links_at(place))

  // If another tab changes this sky, its links are taken up here, and aren't ours to undo.
  task take_up_other_tabs {
    restart on @saved

    if @saved == @network { return }
    @network = @saved
    @edits.clear()
    on.change()
  }

  pub fn join(one: Size, other: Size) {
    if one == other { return }
    if @network.joins(one, other) {
      toasts.show("Those two are linked already. To remove a link, press its number.")
      return
    }

    (link, stars) = (Link.between(one, other), puzzle.solution.stars)
    if @network.link_to_replace() is some(newest) {
      toasts.show("Linked {link_words(link, stars)}, in place of {link_words(newest, stars)}.")
    }

    change_to(@network.after_drawing(link))
  }

  pub fn remove(link: Link) {
    var next = copy @network
    next.remove(link)
    change_to(next)
  }

  pub fn clear() {
    if not @network.links.is_empty() { change_to(puzzle.with_links([])) }
  }

  pub fn undo_edit() {
    if @edits.undo(edit @network) { after_edit() }
  }

  pub fn redo_edit() {
    if @edits.redo(edit @network) { after_edit() }
  }

  fn change_to(next: Network) {
    @edits.record(@network)
    @network = next
    after_edit()
  }

  fn after_edit() {
    on.change()
    progress.save_links(place, @network.links)
  }
}
