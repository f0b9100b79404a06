// A sky to play: its stars, its goals, and one way to meet them.
import ./conversation { Conversation, Pair }
import ./network { Link, Network }
import ./stars { Star }

// What should become of one star's greeting at another.
pub type Wish = heard | answered | unheard

pub data Goal { wish: Wish, pair: Pair }

pub fn Goal.is_met(self, network: Network) -> Bool {
  conversation = Conversation(network, @pair)
  match @wish {
    :heard => conversation.heard() is not none
    :answered => conversation.answered() is not none
    :unheard => conversation.heard() is none
  }
}

pub fn meets_all(goals: [Goal], network: Network) -> Bool {
  goals.all(goal => goal.is_met(network))
}

pub type Puzzle { pub readonly goals: List<Goal>, pub readonly solution: Network }
  // Nobody is ever given a sky that can't be solved with the links that it allows.
  claim meets_all(@goals, @solution)

// The player gets as many links as the solution has. It's none if those don't meet the goals.
pub fn Puzzle.of(stars: [Star], take goals: List<Goal>, links: [Link]) -> Puzzle? {
  solution = Network(stars, links.size).with_links(links)
  if meets_all(goals, solution) { Puzzle { goals, solution } } else { none }
}

pub fn Puzzle.with_links(self, links: [Link]) -> Network { @solution.with_links(links) }
