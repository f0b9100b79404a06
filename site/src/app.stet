import calls { CallError }
import router
import url
import widgets/tooltips
import ./chimes { BrowserSpeaker, Speaker }
import ./layout/ruler { BrowserRuler, Ruler }
import ./place { Place }
import ./progress
import ./views/notices { Notices }
import ./views/stage { Stage }

with Ruler = BrowserRuler {}
with Speaker = BrowserSpeaker {}

view Home() at "/" {
  (chapter, sky) = (given(router.url, "chapter"), given(router.url, "sky"))
  named = Place.from_address(chapter, sky)

  if named is not none or (chapter.is_empty() and sky.is_empty()) {
    <Sky named={named}/>
  } else {
    <Nobody reason="There's no such sky or chapter."/>
  }
}

// The first value that the address gives this name. An empty one counts as not given.
fn given(address: Str, name: Str) -> Text {
  query = address.cut('#').0.cut('?').1 else ""
  url.parse_query(query).first_where(it => it.name == name and not it.value.is_empty())?.value
    else ""
}

view Sky(named: Place?) {
  // This doesn't follow the progress, or solving a chapter would whisk it away.
  var resumed = progress.chapter_to_resume()

  live place = named else @resumed
  live contents = @place.contents()

  <title>"{@place.heading()} · A Century to Say Hello"</title>
  <Stage key={@place.id()} place={@place} chapter={@contents}/>
  <Notices/>
  <tooltips.Tooltips/>
}

view Lost(error: CallError) at else { <Nobody reason={error.message}/> }

view Nobody(reason: Str) {
  <main class="flow narrow">
    <title>"Nobody is listening here"</title>
    <h1>"Nobody is listening here"</h1>
    <p>{reason} " " <a href="/">"Back to the stars"</a></p>
  </main>
}
