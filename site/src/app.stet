import widgets/toasts
import ./game { game }
import ./rules/chapters { chapters }
import ./views/star_map { StarMap }

view Page() {
  live play = game(chapters[0].puzzle)

  <div class="app">
    <main><StarMap game={@play}/></main>
    <toasts.ToastList/>
  </div>
}
