// Says how to plan, and chooses the plan's message. In one column, where the goals are far below
// the map, it stands just above it, and chooses the goal too.
import ../game { game }
import ../rules/plan { Leg }
import ../wording { goal_words }

pub view PlanBar(game: game) {
  live position = if game.plan.shown is some(plan) { game.goals.find(plan.goal) } else { none }

  <div class="plan-bar" class.idle={not game.is_drawing}>
    <select
      aria-label="Planned goal"
      disabled={not game.is_drawing}
      value={if @position is some(at) { "{at}" } else { "" }}
      on.change={game.plan.set_goal(value.to_int().map(at => game.goals[at]))}
    >
      <option value="">
        if @position is none { "Plan a goal…" } else { "Stop planning" }
      </option>
      for at, goal in game.goals key at {
        <option value="{at}">{goal_words(goal, game.stars)}</option>
      }
    </select>
    if not game.is_drawing {
      <p>"Press a star to go back to drawing."</p>
    } else if game.plan.shown is some(plan) {
      if plan.goal.wish == :answered {
        <div class="segmented" role="group" aria-label="Planned message">
          <Choice game={game} leg={Leg.greeting} label="Greeting"/>
          <Choice game={game} leg={Leg.answer} label="Answer" disabled={not game.plan.has_answer}/>
        </div>
      } else {
        <p>"Following {game.stars[plan.goal.pair.greeter].name.title}'s greeting."</p>
      }
    } else {
      <p>
        <span class="beside">"Press a goal to plan it, and follow its message as you draw."</span>
        <span class="above">"A plan follows a goal's message as you draw."</span>
      </p>
    }
  </div>
}

view Choice(game: game, leg: Leg, label: Str, ...button) {
  <button aria-pressed={game.plan.shown?.leg == leg} on.click={game.plan.set_leg(leg)} ...>
    {label}
  </button>
}
