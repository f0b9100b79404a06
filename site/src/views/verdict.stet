// How the ages turned out, and where to go next.
import icons { Icon }
import ../game { game }
import ../place { Place }
import ./explore { Explore }

pub view Verdict(game: game, place: Place) {
  <div class="verdict" class.won={game.links.would_win}>
    if game.links.would_win {
      <p>"Just in time."</p>
      if place.next_chapter() is some(number) {
        <a class="button primary" href="/?chapter={number}">
          "Next chapter" <Icon name={icons.arrow_right}/>
        </a>
      } else {
        <Explore class="primary"/>
      }
    } else {
      <p>"{game.score}."</p>
      <button on.click={game.back_to_drawing()}>"Try again"</button>
    }
  </div>
}
