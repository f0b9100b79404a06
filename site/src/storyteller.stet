// What's told and drawn as the ages play, and the goal or the line that's picked.
import ./editor { editor }
import ./narration { latest_news, narrate }
import ./playback { playback }
import ./rules/conversation { Pair, who_heard_whom }
import ./rules/puzzle { Goal }
import ./signals

pub helper storyteller(goals: [Goal], links: editor, clock: playback) {
  // A goal, or a line of the list, that the player has picked to be shown by itself.
  pub var picked: Goal? = none

  // Whatever is picked can be pressed again, among the goals or in the list.
  tested claim if @picked is some(goal) {
    goals.has(goal) or @heard.any(it => it.pair == goal.pair and clock.knows_of(it.heard()))
  }

  pub live heard = who_heard_whom(links.network)
  pub live lines_listed = @heard.count(it => clock.knows_of(it.heard()))
  pub live chatter = signals.chatter(links.network, @heard)

  live watched: List<Goal> = if @picked is some(goal) { [goal] } else { goals }
  pub live featured = signals.featured(links.network, @watched)
  live lines = narrate(links.network.stars, @watched, @featured)
  pub live latest_lines = latest_news(@lines, clock.whole_year else -1)

  pub fn toggle_pick(goal: Goal) {
    @picked = if @picked == goal { none } else { goal }
  }

  pub fn drop_pick() { @picked = none }

  pub fn drop_pick_if_unlisted() {
    if @picked is some(goal) and not goals.has(goal) and not is_listed(goal.pair) { drop_pick() }
  }

  fn is_listed(pair: Pair) -> Bool { @heard[..@lines_listed].any(it => it.pair == pair) }
}
