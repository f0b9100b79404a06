// The whole page, for one sky.
import widgets/shortcuts
import ../commands { commands, obey }
import ../game { game }
import ../place { Place }
import ../rules/chapters { Chapter }
import ./briefing { Briefing }
import ./goals { Goals }
import ./ledger { Ledger }
import ./masthead { Masthead }
import ./star_map { StarMap }
import ./timeline { Timeline }
import ./toolbar { Toolbar }

pub view Stage(place: Place, chapter: Chapter) {
  live play = game(place, chapter.puzzle)
  var keys = shortcuts.Listener()

  <div
    class="stage"
    on.keydown={if @keys.press(event, commands) is some(order) { obey(order, @play) }}
  >
    <Masthead place={place}/>
    <main>
      <aside>
        <Briefing game={@play} place={place} chapter={chapter}/>
        <Goals game={@play}/>
        if @play.clock.year is not none { <Ledger game={@play}/> }
      </aside>
      <div class="board">
        <StarMap game={@play}/>
        <Toolbar game={@play}/>
        <Timeline game={@play}/>
      </div>
    </main>
  </div>
}
