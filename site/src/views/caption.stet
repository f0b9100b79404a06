// The line at the foot of the map, which tells the story or says what to do next.
import ../game { game }
import ../outlook { Outlook }
import ../rules/plan { Plan }
import ../rules/puzzle { Goal }
import ../wording { goal_words, link_words, listed }

// `regarded` has the stars that are pointed at or focused.
pub view Caption(game: game, regarded: [Size]) {
  live threat = regarded.first_where(star => not spoiled_at(game, star).is_empty())

  <p class="caption" class.planning={game.plan.shown is not none} role="status">
    if game.plan.shown is some(plan) and game.outlook is some(outlook) {
      {plan_prompt(game, plan, outlook, @threat)}
    } else if game.is_drawing {
      {prompt(game)}
    } else if game.clock.is_at_end {
      "The ages are over, with {game.score}. Drag along the timeline to look back."
    } else if game.story.latest_lines.last() is some(last) {
      for at, line in game.story.latest_lines key at {
        <span class.loss={line.is_loss}>{line.text}</span> " "
      }

      // There's room for only one star's words.
      if last.quote is some(words) { <q style.color={last.voice.color}>{words}</q> }
    }
  </p>
}

fn prompt(game: game) -> Text {
  if game.chosen is some(chosen) {
    star = game.stars[chosen]
    "{star.name.title} is home to {star.name.people}. Pick a star to link it to."
  } else if game.hint.to_draw is some(link) {
    advice = "One solution links {link_words(link, game.stars)}."
    unwanted = game.hint.to_remove else return advice
    "{advice} First remove the link between {link_words(unwanted, game.stars)}."
  } else if not game.has_links {
    "Drag from one star to another to link them, or press one and then the other."
  } else if game.network.links_left() > 0 {
    "A link's number is the years that it takes. Press the number to remove it."
  } else {
    "Every link is drawn. Play the ages, and see who hears."
  }
}

fn plan_prompt(game: game, plan: Plan, outlook: Outlook, threat: Size?) -> Text {
  message = "{game.stars[outlook.message.sender].name.title}'s {plan.leg.name}"
  chosen = game.chosen else {
    if game.hint.to_draw is not none or game.network.links_left() == 0 { return prompt(game) }
    return "The notes follow {message}. Choose a star that has it, to see what each link would do."
  }

  name = game.stars[chosen].name.title
  warning = threat.map(star => warning_of(game, star))
  if outlook.message.year_at(chosen) is none {
    return "{name} doesn't have {message}. {warning else "Pick a star to link it to."}"
  }

  if warning is some(words) { return words }
  advice = "The notes say what a link from {name} would do with {message}."
  if outlook.can_shift { "{advice} Some would change when it leaves, or stop it." } else { advice }
}

fn warning_of(game: game, star: Size) -> Text {
  goals = listed(spoiled_at(game, star).map(goal => "“{goal_words(goal, game.stars)}”"))
  "A link to {game.stars[star].name.title} would spoil {goals}."
}

fn spoiled_at(game: game, star: Size) -> List<Goal> { game.tags[star]?.spoils else [] }
