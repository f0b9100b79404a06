// The state of one sky while it's being played.
import widgets/toasts
import ./editor { editor }
import ./hinter { hinter }
import ./narration { latest_news, narrate }
import ./outlook { outlook_of }
import ./place { Place }
import ./playback { playback }
import ./progress
import ./rules/conversation { Pair, who_heard_whom }
import ./rules/network { Network }
import ./rules/plan { Leg, Plan, can_plan_answer, is_new_link, spoiled_by }
import ./rules/puzzle { Goal, Puzzle }
import ./signals

pub helper game(place: Place, puzzle: Puzzle) {
  pub live links = editor(place, puzzle, on.change: catch_up_with_the_links())
  pub live network = @links.network
  pub live has_links = not @network.links.is_empty()
  pub live hint = hinter(puzzle, @links)

  // The star that the next link will start from.
  pub var chosen: Size? = none

  // The link that one from the chosen star would replace.
  pub live at_stake = if @chosen is none { none } else { @network.link_to_replace() }

  // A goal or a conversation that the player has picked out, to be shown by itself.
  pub var followed: Goal? = none

  // Whatever is picked out can be pressed again, among the goals or in the list.
  tested claim if @followed is some(goal) {
    @goals.has(goal) or @heard.any(it => it.pair == goal.pair and @clock.knows_of(it.heard()))
  }

  // The goal that's followed while links are drawn. It's kept, but hidden, while the ages play.
  var plan: Plan? = none

  // A plan is for one of this sky's goals, and follows an answer only while there is one.
  tested claim if @plan is some(plan) {
    @goals.has(plan.goal) and (plan.leg == :greeting or @has_answer_to_plan)
  }

  // The links as they were when the ages last ended.
  pub var last_try: Network? = none

  pub live stars = puzzle.solution.stars
  pub live goals = puzzle.goals
  live goals_met = @goals.count(goal => goal.is_met(@network))
  pub live score = "{@goals_met} of {@goals.size.with_noun("goal")} met"

  // The ages go on for a century after the last listener, and a larger sky is given longer.
  pub live last_year: Int = (@stars.map(star => star.dusk).max() else 0) + 100
  pub live years_a_second = F64(@last_year) / F64(5 + @stars.size)
  pub live clock = playback(@last_year, @years_a_second, on.end: finish())

  pub live heard = who_heard_whom(@network)
  pub live lines_listed = @heard.count(it => @clock.knows_of(it.heard()))
  pub live chatter = signals.chatter(@network, @heard)

  pub live watched: List<Goal> = if @followed is some(goal) { [goal] } else { @goals }
  pub live featured = signals.featured(@network, @watched)
  live story = narrate(@stars, @watched, @featured)
  pub live latest_lines = latest_news(@story, @clock.whole_year else -1)

  pub live is_drawing = @clock.year is none
  pub live shown_plan = if @is_drawing { @plan } else { none }

  pub live outlook = if @shown_plan is some(plan) {
    outlook_of(plan, @network, @chosen)
  } else {
    none
  }

  pub live has_answer_to_plan = @plan is some(plan) and can_plan_answer(plan.goal, @network)

  // For each star, the goals that a link from the chosen one would break. Only a plan warns of
  // them.
  pub live spoils: List<List<Goal>> = List.filled_by(@stars.size, star => {
    if @shown_plan is not none and @chosen is some(chosen) and is_new_link(@network, chosen, star) {
      spoiled_by(@goals, @network, chosen, star)
    } else {
      []
    }
  })

  fn finish() {
    @last_try = @network
    if @links.would_win { progress.mark_solved(place) }
  }

  pub fn follow(goal: Goal) {
    @followed = if @followed == goal { none } else { goal }
  }

  pub fn press_goal(goal: Goal) {
    if @is_drawing {
      plan_for(if @plan?.goal == goal { none } else { goal })
    } else {
      follow(goal)
    }
  }

  // A goal that's planned already keeps its message.
  pub fn plan_for(goal: Goal?) {
    claim never uses Storage

    if @plan?.goal != goal { @plan = goal.map(it => Plan { goal: it }) }
  }

  pub fn plan_leg(leg: Leg) {
    claim never uses Storage

    if edit @plan is some(plan) { plan.leg = leg }
  }

  pub fn give_hint() {
    if @links.would_win {
      toasts.show("These links will do. Play the ages!", kind: :success)
      return
    }

    back_to_drawing()
    @hint.give()
  }

  pub fn back_to_drawing() {
    if @followed is some(goal) and @goals.has(goal) { plan_for(goal) }
    (@chosen, @followed) = (none, none)
    @clock.reset()
  }

  pub fn play_or_pause() {
    let_go()
    if @has_links { @clock.play_or_pause() }
  }

  pub fn seek(year: Int) {
    let_go()
    if @has_links { @clock.seek(year) }
    if @followed is some(goal) and not @goals.has(goal) and not is_listed(goal.pair) {
      @followed = none
    }
  }

  fn is_listed(pair: Pair) -> Bool { @heard[..@lines_listed].any(it => it.pair == pair) }

  pub fn skip_to_end() { seek(@last_year) }

  // The first star that's pressed is chosen, and the second is linked to it.
  pub fn press_star(star: Size) {
    if @chosen is some(first) { join(first, star) } else { choose(star) }
  }

  pub fn choose(star: Size) {
    back_to_drawing()
    @chosen = star
  }

  pub fn let_go() { @chosen = none }

  pub fn join(one: Size, other: Size) {
    let_go()
    @links.join(one, other)
  }

  fn catch_up_with_the_links() {
    back_to_drawing()
    if not @has_answer_to_plan { plan_leg(:greeting) }
    @hint.drop_if_not_needed()
  }
}
