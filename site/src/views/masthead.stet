// The bar along the top, with a link to each chapter.
import ../place { Place }
import ../progress
import ../rules/chapters { chapters }
import ./explore { Explore }

pub view Masthead(place: Place, children: view()) {
  <header>
    <p class="title">"A Century to Say Hello"</p>
    <nav aria-label="Chapters">
      for at, chapter in chapters key at {
        number = at + 1
        is_solved = progress.is_solved(:chapter(number))
        <a
          class="stop"
          class.solved={is_solved}
          href="/?chapter={number}"
          aria-label="Chapter {number}: {chapter.title}{if is_solved { ", solved" } else { "" }}"
          aria-current={if place == :chapter(number) { "page" }}
          data-tip={chapter.title}
        >
          "{number}"
        </a>
      }
    </nav>
    <div class="buttons"><Explore class="ghost"/> children()</div>
  </header>
}
