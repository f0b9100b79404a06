import calls { CallError }
import widgets/toasts
import widgets/tooltips
import ./place { Place }
import ./views/stage { Stage }

view Home(chapter: Text = "") at "/" {
  live place = Place.from_address(chapter) else Place.chapter(1)
  live contents = @place.contents()

  <title>"{@place.heading()} · A Century to Say Hello"</title>
  <Stage key={@place.id()} place={@place} chapter={@contents}/>
  <toasts.ToastList/>
  <tooltips.Tooltips/>
}

view Lost(error: CallError) at else {
  <main class="flow narrow">
    <title>"Nobody is listening here"</title>
    <h1>"Nobody is listening here"</h1>
    <p>{error.message} " " <a href="/">"Back to the stars"</a></p>
  </main>
}
