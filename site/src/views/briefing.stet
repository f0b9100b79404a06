// The sky's story, which gives way to the verdict once the ages have been played.
import icons { Icon }
import ../game { game }
import ../place { Place }
import ../rules/chapters { Chapter }
import ./explore { Explore }

pub view Briefing(game: game, place: Place, chapter: Chapter) {
  <div class="briefing">
    <p class="eyebrow">{place.heading()}</p>
    <h1>{chapter.title}</h1>
    if not game.clock.has_ended { <p class="story">{chapter.story}</p> }
    <div role="status">
      if game.clock.has_ended { <Verdict game={game} place={place}/> }
    </div>
  </div>
}

view Verdict(game: game, place: Place) {
  met = game.goals.count(goal => goal.is_met(game.network))

  <div class="verdict" class.won={game.is_solved}>
    if game.is_solved {
      <p>"Just in time."</p>
      if place.next_chapter() is some(number) {
        <a class="button primary" href="/?chapter={number}">
          "Next chapter" <Icon name={icons.arrow_right}/>
        </a>
      } else {
        <Explore class="primary"/>
      }
    } else {
      <p>"{met} of {game.goals.size.with_noun("goal")} met."</p>
      <button on.click={game.back_to_drawing()}>"Try again"</button>
    }
  </div>
}
