// The goals of the sky that's open.
import icons { Icon }
import ../game { game }
import ../rules/puzzle { Goal }
import ../wording
import ./star_name { StarName }

pub view Goals(game: game) {
  <section class="goals" aria-labelledby="goals-heading">
    <h2 id="goals-heading" class="eyebrow">"Goals"</h2>
    <ul>
      for at, goal in game.goals key at { <GoalRow game={game} goal={goal}/> }
    </ul>
  </section>
}

view GoalRow(game: game, goal: Goal) {
  (greeter, words, hearer) = wording.goal_parts(goal, game.stars)

  <li class="goal">
    <Icon name={icons.circle_dashed}/>
    <span class="wish"><StarName star={greeter}/> " {words} " <StarName star={hearer}/></span>
  </li>
}
