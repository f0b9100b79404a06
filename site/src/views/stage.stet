// One sky, and everything round it.
import ../game { game }
import ../place { Place }
import ../rules/chapters { Chapter }
import ./goals { Goals }
import ./star_map { StarMap }

pub view Stage(place: Place, chapter: Chapter) {
  live play = game(chapter.puzzle)

  <main>
    <aside>
      <div class="briefing">
        <p class="eyebrow">{place.heading()}</p>
        <h1>{chapter.title}</h1>
        <p class="story">{chapter.story}</p>
      </div>
      <Goals game={@play}/>
    </aside>
    <div class="board">
      <StarMap game={@play}/>
    </div>
  </main>
}
