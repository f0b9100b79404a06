// The list of who heard whom, which grows as the ages play.
import ../game { game }
import ../rules/conversation { Conversation }
import ../rules/puzzle { Goal }
import ../wording { answer_words, hearing_words }
import ./star_name { StarName }

pub view Ledger(game: game) {
  live count = game.story.lines_listed
  live answers = game.story.heard.count(it => game.clock.knows_of(it.answered()))

  <section class="ledger" aria-labelledby="ledger-heading">
    <header>
      <h2 id="ledger-heading" class="eyebrow">"Who heard whom"</h2>
      <p class="tally">"{@count} heard, {@answers} answered"</p>
    </header>
    if @count == 0 {
      <p class="silence">
        if game.clock.has_ended { "Nobody heard anybody." } else { "Nobody, so far." }
      </p>
    }
    <ol>
      for at, conversation in game.story.heard[..@count] key at {
        <Entry game={game} conversation={conversation}/>
      }
    </ol>
  </section>
}

view Entry(game: game, conversation: Conversation) {
  live greeter = game.stars[conversation.pair.greeter]
  live hearer = game.stars[conversation.pair.hearer]
  live both_ways = Goal { wish: :answered, pair: conversation.pair }
  live is_picked = game.story.picked == @both_ways
  live is_answered = game.clock.knows_of(conversation.answered())

  <li class="entry">
    <button class="plain" aria-pressed={@is_picked} on.click={game.story.toggle_pick(@both_ways)}>
      if conversation.heard() is some(year) { <span class="when">"{year}"</span> }
      <span class="who"><StarName star={@hearer}/> " heard " <StarName star={@greeter}/></span>
      <span class="reply" class.answered={@is_answered}>
        if @is_answered and conversation.answered() is some(year) {
          "answered {year}"
        } else if game.clock.has_ended {
          "no answer"
        } else {
          "waiting"
        }
      </span>
    </button>
    if @is_picked {
      <div class="letters">
        <q style.color={@greeter.name.color}>{@greeter.name.hello}</q>
        <p>{hearing_words(conversation)}</p>
        <q style.color={@hearer.name.color}>{@hearer.name.answer}</q>
        if @is_answered or game.clock.has_ended { <p>{answer_words(conversation)}</p> }
      </div>
    }
  </li>
}
