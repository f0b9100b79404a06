// One sky while it's being played. The links, the clock, the hint, the plan and the story each keep
// their own state, and this says what a change to one does to the others.
import widgets/toasts
import ./editor { editor }
import ./hinter { hinter }
import ./outlook { outlook_of }
import ./place { Place }
import ./planner { planner }
import ./playback { playback }
import ./progress
import ./rules/network { Network }
import ./rules/puzzle { Goal, Puzzle }
import ./storyteller { storyteller }
import ./tags { tags_of }

pub helper game(place: Place, puzzle: Puzzle) {
  pub live stars = puzzle.solution.stars
  pub live goals = puzzle.goals

  // The ages go on for a century after the last listener, and a larger sky is given longer.
  pub live last_year: Int = (@stars.map(star => star.dusk).max() else 0) + 100
  pub live years_a_second = F64(@last_year) / F64(5 + @stars.size)

  pub live clock = playback(@last_year, @years_a_second, on.end: finish())
  pub live is_drawing = @clock.year is none

  pub live links = editor(place, puzzle, on.change: catch_up_with_the_links())
  pub live hint = hinter(puzzle, @links)
  pub live plan = planner(@goals, @links, @is_drawing)
  pub live story = storyteller(@goals, @links, @clock)

  // The star that the next link will start from.
  pub var chosen: Size? = none

  // The links as they were when the ages last ended.
  pub var last_try: Network? = none

  pub live network = @links.network
  pub live has_links = not @network.links.is_empty()
  live goals_met = @goals.count(goal => goal.is_met(@network))
  pub live score = "{@goals_met} of {@goals.size.with_noun("goal")} met"

  // The link that one from the chosen star would replace.
  pub live at_stake = if @chosen is none { none } else { @network.link_to_replace() }

  pub live outlook = if @plan.shown is some(plan) {
    outlook_of(plan, @network, @chosen)
  } else {
    none
  }

  pub live tags = tags_of(@goals, @network, @chosen, @outlook)

  // The first star that's pressed is chosen, and the second is linked to it.
  pub fn press_star(star: Size) {
    if @chosen is some(first) { join(first, star) } else { choose(star) }
  }

  pub fn choose(star: Size) {
    back_to_drawing()
    @chosen = star
  }

  pub fn let_go() { @chosen = none }

  pub fn join(one: Size, other: Size) {
    let_go()
    @links.join(one, other)
  }

  pub fn press_goal(goal: Goal) {
    if @is_drawing { @plan.toggle(goal) } else { @story.toggle_pick(goal) }
  }

  pub fn give_hint() {
    if @links.would_win {
      toasts.show("These links will do. Play the ages!", kind: :success)
      return
    }

    back_to_drawing()
    @hint.give()
  }

  pub fn play_or_pause() {
    let_go()
    if @has_links { @clock.play_or_pause() }
  }

  pub fn seek(year: Int) {
    let_go()
    if @has_links { @clock.seek(year) }
    @story.drop_pick_if_unlisted()
  }

  pub fn skip_to_end() { seek(@last_year) }

  // A goal that's picked becomes the plan.
  pub fn back_to_drawing() {
    if @story.picked is some(goal) and @goals.has(goal) { @plan.set_goal(goal) }
    @story.drop_pick()
    let_go()
    @clock.reset()
  }

  fn catch_up_with_the_links() {
    back_to_drawing()
    @plan.drop_answer_if_gone()
    @hint.drop_if_not_needed()
  }

  fn finish() {
    @last_try = @network
    if @links.would_win { progress.mark_solved(place) }
  }
}
