// The bar along the top, with a link to each chapter.
import ../place { Place }
import ../rules/chapters { chapters }

pub view Masthead(place: Place) {
  <header>
    <p class="title">"A Century to Say Hello"</p>
    <nav aria-label="Chapters">
      for at, chapter in chapters key at {
        number = at + 1
        <a
          class="stop"
          href="/?chapter={number}"
          aria-label="Chapter {number}: {chapter.title}"
          aria-current={if place == :chapter(number) { "page" }}
          data-tip={chapter.title}
        >
          "{number}"
        </a>
      }
    </nav>
  </header>
}
