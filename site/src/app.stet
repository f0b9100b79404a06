import calls { CallError }
import widgets/toasts
import widgets/tooltips
import ./chimes { BrowserSpeaker, Speaker }
import ./place { Place }
import ./progress
import ./views/stage { Stage }

with Speaker = BrowserSpeaker {}

view Home(chapter: Text = "", sky: Text = "") at "/" {
  // This doesn't follow the progress, or solving a chapter would whisk it away.
  var resumed = progress.chapter_to_resume()

  live place = Place.from_address(chapter, sky) else @resumed
  live contents = @place.contents()

  <title>"{@place.heading()} · A Century to Say Hello"</title>
  <Stage key={@place.id()} place={@place} chapter={@contents}/>
  <toasts.ToastList/>
  <tooltips.Tooltips/>
}

view Lost(error: CallError) at else {
  <main class="flow narrow">
    <title>"Nobody is listening here"</title>
    <h1>"Nobody is listening here"</h1>
    <p>{error.message} " " <a href="/">"Back to the stars"</a></p>
  </main>
}
