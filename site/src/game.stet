// The state of one sky while it's being played.
import extra/undo
import widgets/toasts
import ./narration { latest_news, narrate }
import ./outlook { outlook_of }
import ./place { Place }
import ./playback { playback }
import ./progress
import ./rules/conversation { Pair, who_heard_whom }
import ./rules/hint { link_to_draw, link_to_remove }
import ./rules/network { Link, Network }
import ./rules/plan { Leg, Plan, can_plan_answer, is_new_link, spoiled_by }
import ./rules/puzzle { Goal, Puzzle, meets_all }
import ./signals
import ./wording { link_words }

pub helper game(place: Place, puzzle: Puzzle) {
  pub var network = puzzle.with_links(progress.links_at(place))
  var edits = undo.History<Network>.new()

  // The star that the next link will start from.
  pub var chosen: Size? = none

  // The link that one from the chosen star would replace.
  pub live at_stake = if @chosen is none { none } else { @network.link_to_replace() }

  // A goal or a conversation that the player has picked out, to be shown by itself.
  pub var followed: Goal? = none

  // Whatever is picked out can be pressed again, among the goals or in the list.
  tested claim if @followed is some(goal) {
    @goals.has(goal) or @heard.any(it => it.pair == goal.pair and @clock.knows_of(it.heard()))
  }

  // The goal that's followed while links are drawn. It's kept, but hidden, while the ages play.
  var plan: Plan? = none

  // A plan is for one of this sky's goals, and follows an answer only while there is one.
  tested claim if @plan is some(plan) {
    @goals.has(plan.goal) and (plan.leg == :greeting or @has_answer_to_plan)
  }

  pub var hint: Link? = none

  // A hint is only ever for a link that's missing, on a sky that isn't won yet.
  tested claim if @hint is some(link) { not @network.links.has(link) and not @is_solved }

  // The link that a hint says to remove first, when there's none left to draw.
  pub live in_the_way = link_to_remove(puzzle, @network)

  // The links as they were when the ages last ended.
  pub var last_try: Network? = none

  pub live stars = puzzle.solution.stars
  pub live goals = puzzle.goals
  pub live is_solved = meets_all(@goals, @network)
  live goals_met = @goals.count(goal => goal.is_met(@network))
  pub live score = "{@goals_met} of {@goals.size.with_noun("goal")} met"
  pub live has_links = not @network.links.is_empty()
  pub live can_undo = @edits.can_undo()
  pub live can_redo = @edits.can_redo()

  // The ages go on for a century after the last listener, and a larger sky is given longer.
  pub live last_year: Int = (@stars.map(star => star.dusk).max() else 0) + 100
  pub live years_a_second = F64(@last_year) / F64(5 + @stars.size)
  pub live clock = playback(@last_year, @years_a_second, on.end: finish())

  pub live heard = who_heard_whom(@network)
  pub live lines_listed = @heard.count(it => @clock.knows_of(it.heard()))
  pub live chatter = signals.chatter(@network, @heard)

  pub live watched: List<Goal> = if @followed is some(goal) { [goal] } else { @goals }
  pub live featured = signals.featured(@network, @watched)
  live story = narrate(@stars, @watched, @featured)
  pub live latest_lines = latest_news(@story, @clock.whole_year else -1)

  pub live is_drawing = @clock.year is none
  pub live shown_plan = if @is_drawing { @plan } else { none }

  pub live outlook = if @shown_plan is some(plan) {
    outlook_of(plan, @network, @chosen)
  } else {
    none
  }

  pub live has_answer_to_plan = @plan is some(plan) and can_plan_answer(plan.goal, @network)

  // For each star, the goals that a link from the chosen one would break. Only a plan warns of
  // them.
  pub live spoils: List<List<Goal>> = List.filled_by(@stars.size, star => {
    if @shown_plan is not none and @chosen is some(chosen) and is_new_link(@network, chosen, star) {
      spoiled_by(@goals, @network, chosen, star)
    } else {
      []
    }
  })

  // If another tab changes this sky, its links are taken up here, and aren't ours to undo.
  live saved = puzzle.with_links(progress.links_at(place))

  task follow_other_tabs {
    restart on @saved

    if @saved == @network { return }
    @network = @saved
    @edits.clear()
    show_new_links()
  }

  fn finish() {
    @last_try = @network
    if @is_solved { progress.mark_solved(place) }
  }

  pub fn follow(goal: Goal) {
    @followed = if @followed == goal { none } else { goal }
  }

  pub fn press_goal(goal: Goal) {
    if @is_drawing {
      plan_for(if @plan?.goal == goal { none } else { goal })
    } else {
      follow(goal)
    }
  }

  // A goal that's planned already keeps its message.
  pub fn plan_for(goal: Goal?) {
    claim never uses Storage

    if @plan?.goal != goal { @plan = goal.map(it => Plan { goal: it }) }
  }

  pub fn plan_leg(leg: Leg) {
    claim never uses Storage

    if edit @plan is some(plan) { plan.leg = leg }
  }

  pub fn give_hint() {
    if @is_solved {
      toasts.show("These links will do. Play the ages!", kind: :success)
      return
    }

    back_to_drawing()
    @hint = link_to_draw(puzzle, @network)
  }

  pub fn back_to_drawing() {
    if @followed is some(goal) and @goals.has(goal) { plan_for(goal) }
    (@chosen, @followed) = (none, none)
    @clock.reset()
  }

  pub fn play_or_pause() {
    let_go()
    if @has_links { @clock.play_or_pause() }
  }

  pub fn seek(year: Int) {
    let_go()
    if @has_links { @clock.seek(year) }
    if @followed is some(goal) and not @goals.has(goal) and not is_listed(goal.pair) {
      @followed = none
    }
  }

  fn is_listed(pair: Pair) -> Bool { @heard[..@lines_listed].any(it => it.pair == pair) }

  pub fn skip_to_end() { seek(@last_year) }

  // The first star that's pressed is chosen, and the second is linked to it.
  pub fn press_star(star: Size) {
    if @chosen is some(first) { join(first, star) } else { choose(star) }
  }

  pub fn choose(star: Size) {
    back_to_drawing()
    @chosen = star
  }

  pub fn let_go() { @chosen = none }

  pub fn join(one: Size, other: Size) {
    let_go()
    if one == other { return }
    if @network.joins(one, other) {
      toasts.show("Those two are linked already. To remove a link, press its number.")
      return
    }

    link = Link.between(one, other)
    if @network.link_to_replace() is some(newest) {
      toasts.show("Linked {link_words(link, @stars)}, in place of {link_words(newest, @stars)}.")
    }

    change_to(@network.after_drawing(link))
  }

  pub fn remove(link: Link) {
    var next = copy @network
    next.remove(link)
    change_to(next)
  }

  pub fn clear() {
    if @has_links { change_to(puzzle.with_links([])) }
  }

  pub fn undo_edit() {
    if @edits.undo(edit @network) { after_edit() }
  }

  pub fn redo_edit() {
    if @edits.redo(edit @network) { after_edit() }
  }

  fn change_to(next: Network) {
    @edits.record(@network)
    @network = next
    after_edit()
  }

  fn after_edit() {
    show_new_links()
    progress.save_links(place, @network.links)
  }

  fn show_new_links() {
    back_to_drawing()
    if not @has_answer_to_plan { plan_leg(:greeting) }
    if @hint is some(link) and (@network.links.has(link) or @is_solved) { @hint = none }
  }
}
