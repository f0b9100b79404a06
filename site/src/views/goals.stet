// The goals of the sky that's open, and how each has turned out.
import icons { Icon }
import ../game { game }
import ../rules/puzzle { Goal }
import ../wording { outcome_of, wish_words }
import ./star_name { StarName }

pub view Goals(game: game) {
  <section class="goals" aria-labelledby="goals-heading">
    <h2 id="goals-heading" class="eyebrow">"Goals"</h2>
    <ul>
      for at, goal in game.goals key at { <li><GoalRow game={game} goal={goal}/></li> }
    </ul>
  </section>
}

view GoalRow(game: game, goal: Goal) {
  live outcome = outcome_of(goal, game.network)
  live is_known = game.clock.knows_of(@outcome.year else game.last_year)
  live is_planned = game.plan.shown?.goal == goal

  <button
    class="goal plain"
    aria-pressed={@is_planned or game.story.picked == goal}
    on.click={game.press_goal(goal)}
    class.met={@is_known and @outcome.is_met}
    class.missed={@is_known and not @outcome.is_met}
  >
    if @is_planned {
      <Icon name={icons.route}/>
    } else if not @is_known {
      <Icon name={icons.circle_dashed}/>
    } else if @outcome.is_met {
      <Icon name={icons.circle_check}/> <span class="sr-only">"Met: "</span>
    } else {
      <Icon name={icons.circle_x}/> <span class="sr-only">"Missed: "</span>
    }
    <span class="wish">
      <StarName star={game.stars[goal.pair.greeter]}/>
      " {wish_words(goal.wish)} "
      <StarName star={game.stars[goal.pair.hearer]}/>
    </span>
    if @is_known {
      <small>{@outcome.reason}</small>
    } else if game.is_drawing and game.last_try is some(network) {
      <small>"Last try: {outcome_of(goal, network).reason}"</small>
    }
  </button>
}
