// A sky to play: its stars, its goals, and one way to meet them.
import ./conversation { Conversation, Pair, rules_settle_a_conversation }
import ./network { Link, Network }
import ./stars { Star }

// What should become of one star's greeting at another.
pub type Wish = heard | answered | unheard

pub data Goal { wish: Wish, pair: Pair }

// Whether a wish came true, read from the messages themselves.
spec fn came_true(wish: Wish, told: Conversation) -> Bool {
  is_heard = told.greeting.hearings[told.pair.hearer] is not none
  is_answered = told.answer is some(answer) and answer.hearings[told.pair.greeter] is not none
  (wish == :heard and is_heard)
    or (wish == :answered and is_heard and is_answered)
    or (wish == :unheard and not is_heard)
}

pub fn Goal.is_met(self, network: Network) -> Bool {
  require @pair.is_in(network)
  claim never panics
  claim terminates

  // Every Conversation keeps the rules, so this holds however the years are worked out.
  claim every told: Conversation {
    if told.network.is_drawn_like(network) and told.pair == @pair {
      result == came_true(@wish, told)
    }
  }

  // Nobody wins by a greeting that has no link to come in by.
  claim if not network.links.any(link => link.a == @pair.hearer or link.b == @pair.hearer) {
    result == (@wish == :unheard)
  }

  // A greeting that a direct link brings in time always counts as heard.
  spec arrives = network.stars[@pair.greeter].dawn + network.delay(@pair.greeter, @pair.hearer)
  claim if network.joins(@pair.greeter, @pair.hearer)
      and network.stars[@pair.hearer].is_listening(arrives) {
    @wish == :answered or result == (@wish == :heard)
  }

  conversation = Conversation(network, @pair)
  prove every told: Conversation {
    if told.network.is_drawn_like(network) and told.pair == @pair {
      told.heard() == conversation.heard() and told.answered() == conversation.answered()
    }
  } by {
    rules_settle_a_conversation(told, conversation)
  }

  match @wish {
    :heard => conversation.heard() is not none
    :answered => conversation.answered() is not none
    :unheard => conversation.heard() is none
  }
}

pub fn meets_all(goals: [Goal], network: Network) -> Bool {
  require goals.all(goal => goal.pair.is_in(network))
  claim never panics
  claim terminates

  // A sky is won just if no goal is missed.
  claim result == not any goal in goals { not goal.is_met(network) }

  goals.all(goal => goal.is_met(network))
}

pub type Puzzle { pub readonly goals: List<Goal>, pub readonly solution: Network }
  claim every goal in @goals { goal.pair.is_in(@solution) }
  // Nobody is ever given a sky that can't be solved with the links that it allows.
  claim meets_all(@goals, @solution)
  // The solution uses every link, so a player who has drawn it has nothing else to spoil it.
  claim @solution.links.size == @solution.budget

// The player gets as many links as the solution has. It's none if those don't meet the goals.
pub fn Puzzle.of(stars: [Star], take goals: List<Goal>, links: [Link]) -> Puzzle? {
  claim (result is none) == not meets_all(old goals, Network(stars, links.size).with_links(links))
  claim if result is some(puzzle) {
    puzzle.goals == old goals
      and puzzle.solution.stars == stars
      and puzzle.solution.budget == links.size
  }

  solution = Network(stars, links.size).with_links(links)
  if solution.links_left() > 0 { panic("a solution has a link that can't be drawn") }
  if meets_all(goals, solution) { Puzzle { goals, solution } } else { none }
}

pub fn Puzzle.with_links(self, links: [Link]) -> Network {
  // The player has this sky's stars and limit, and none of the solution's links for free.
  claim result == Network(@solution.stars, @solution.budget).with_links(links)

  @solution.with_links(links)
}

// The solution's links win, in whatever order the player draws them.
pub proof fn drawing_the_solution_wins(puzzle: Puzzle, drawn: Network) {
  require drawn.is_drawn_like(puzzle.solution)
  claim meets_all(puzzle.goals, drawn)
}
