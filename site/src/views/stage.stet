// The whole page, for one sky.
import icons
import widgets/shortcuts
import ../commands { Order, commands }
import ../game { game }
import ../place { Place }
import ../progress
import ../rules/chapters { Chapter }
import ./goals { Goals }
import ./help { Help, Rules }
import ./ledger { Ledger }
import ./masthead { Masthead }
import ./plan_bar { PlanBar }
import ./sound { Sound }
import ./star_map { StarMap }
import ./timeline { Timeline }
import ./toolbar { Tool, Toolbar }
import ./verdict { Verdict }

pub view Stage(place: Place, chapter: Chapter) {
  live play = game(place, chapter.puzzle)
  var keys = shortcuts.Listener()
  var shows_help = false

  fn obey(order: Order) {
    match order {
      :play => @play.play_or_pause()
      :skip => @play.skip_to_end()
      :undo => @play.links.undo_edit()
      :redo => @play.links.redo_edit()
      :let_go => @play.let_go()
      :hint => @play.give_hint()
      :help => @shows_help = true
    }
  }

  <div class="stage" on.keydown={if @keys.press(event, commands) is some(order) { obey(order) }}>
    <Masthead place={place}>
      <Sound game={@play}/>
      <Tool label="How to play" icon={icons.circle_question_mark} on.click={@shows_help = true}/>
    </Masthead>
    <main>
      <aside>
        <div class="briefing" class.told={@play.clock.has_ended}>
          <p class="eyebrow">
            <span>{place.heading()}</span>

            // A chapter's mark is in the masthead.
            if place is :uncharted(_) and progress.is_solved(place) {
              " " <b class="solved">"Solved"</b>
            }
          </p>
          <h1>{chapter.title}</h1>
          <p class="story">{chapter.story}</p>
        </div>
        <div class="standing">
          if @play.clock.has_ended { <Verdict game={@play} place={place}/> }
          <Goals game={@play}/>
        </div>
        <PlanBar game={@play}/>
        <div class="record">
          if @play.is_drawing { <Rules/> } else { <Ledger game={@play}/> }
        </div>
      </aside>
      <div class="board">
        <StarMap game={@play}/>
        <Toolbar game={@play}/>
        <Timeline game={@play}/>
      </div>
    </main>
    if @shows_help { <Help on.close={@shows_help = false}/> }
  </div>
}
