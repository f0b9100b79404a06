// The rules, and a guide to the pictures and the keys.
import widgets/dialog
import widgets/shortcuts
import ../commands { commands }

pub view Rules() {
  <section class="rules" aria-labelledby="rules-heading">
    <h2 id="rules-heading" class="eyebrow">"How the ages go"</h2>
    <ol>
      <li>"Each star says hello in the first year that it listens."</li>
      <li>"A link takes a year for each light-year, either way."</li>
      <li>"A message is lost if it comes when nobody is listening."</li>
      <li>"The first time that a star hears a message, it passes it along its other links."</li>
      <li>
        "A star answers a greeting as soon as it hears it, and the answer travels in the same way."
      </li>
    </ol>
  </section>
}

pub view Help(on.close) {
  <dialog.Dialog aria-labelledby="help-heading" on.close={on.close()}>
    <div class="help">
      // The focus starts here, or a small window would open at the button, below the words.
      <h2 id="help-heading" tabindex="-1" autofocus>"How to play"</h2>
      <p>
        "Drag between two stars to link them, or press one and then the other. The years under a star "
        "are when someone is there to listen. If a greeting would come too early, send it the long way round. "
        "With no links left, a new link replaces your newest, which is dashed while a star is chosen."
      </p>
      <p>
        "The timeline has a bar for each star, and a message has to land on the bar. While a star is "
        "chosen, it shows where that star's greeting would land by a direct link, or in a plan, where the "
        "planned message would."
      </p>
      <p>
        "While drawing, press a goal to plan it. Each star then notes when it hears that goal's message, or "
        "how narrowly it misses. Choose a star that has the message, and the others say what a link to them "
        "would do. One is marked “spoils” if that link would break a goal that's met. A goal that asks for "
        "an answer has a switch to follow that too. Press the goal again to stop."
      </p>
      <p>
        "As the ages play, a solid line is a greeting and a dotted one is an answer. A red mark is where "
        "one was lost. Press a goal, or a line in the list of who heard whom, to see it by itself."
      </p>
      <shortcuts.Sheet commands={commands}/>
      <button class="primary" on.click={on.close()}>"Back to the stars"</button>
    </div>
  </dialog.Dialog>
}
