// What Hint advises: a link of the known solution to draw, and one of the player's to remove first.
import ./network { Link, Network }
import ./puzzle { Puzzle, drawing_the_solution_wins, meets_all }

pub fn link_to_draw(puzzle: Puzzle, drawn: Network) -> Link? {
  puzzle.solution.links.first_where(link => not drawn.links.has(link))
}

pub fn link_to_remove(puzzle: Puzzle, drawn: Network) -> Link? {
  // It's the newest of the player's links that isn't in the solution, and none while a link is
  // left.
  claim if result is some(link) {
    drawn.links_left() == 0 and not puzzle.solution.links.has(link) and any at, it in drawn.links {
      it == link and every newer in drawn.links[at + 1..] { puzzle.solution.links.has(newer) }
    }
  } else {
    drawn.links_left() > 0 or every link in drawn.links { puzzle.solution.links.has(link) }
  }

  if drawn.links_left() > 0 { return none }
  drawn.links.last_where(link => not puzzle.solution.links.has(link))
}

spec fn is_attempt_at(puzzle: Puzzle, drawn: Network) -> Bool {
  drawn.stars == puzzle.solution.stars and drawn.budget == puzzle.solution.budget
}

// The links once a player has asked for a hint, and done what it says.
spec fn after_a_hint(puzzle: Puzzle, drawn: Network) -> Network {
  require is_attempt_at(puzzle, drawn)
  claim is_attempt_at(puzzle, result)

  if meets_all(puzzle.goals, drawn) { return drawn }
  wanted = link_to_draw(puzzle, drawn) else return drawn
  var next = drawn
  if link_to_remove(puzzle, drawn) is some(unwanted) { next.remove(unwanted) }
  next.after_drawing(wanted)
}

spec fn after_hints(puzzle: Puzzle, drawn: Network, count: Int) -> Network {
  require is_attempt_at(puzzle, drawn)
  claim is_attempt_at(puzzle, result)

  if count <= 0 { drawn } else { after_a_hint(puzzle, after_hints(puzzle, drawn, count - 1)) }
}

// From any links, doing what Hint says wins, with no more hints than the sky allows links.
pub proof fn hints_lead_to_a_win(puzzle: Puzzle, drawn: Network) {
  require is_attempt_at(puzzle, drawn)
  claim meets_all(puzzle.goals, after_hints(puzzle, drawn, drawn.budget))

  hints_gather_the_solution(puzzle, drawn, drawn.budget)
  last = after_hints(puzzle, drawn, drawn.budget)
  if not meets_all(puzzle.goals, last) {
    pigeonhole(puzzle.solution.links, link => link, last.links)
    drawing_the_solution_wins(puzzle, last)
  }
}

// Until the links win, each hint adds one more of the solution's, and costs none of them.
proof fn hints_gather_the_solution(puzzle: Puzzle, drawn: Network, count: Int) {
  require is_attempt_at(puzzle, drawn) and 0 <= count <= drawn.budget

  spec after = after_hints(puzzle, drawn, count)
  claim meets_all(puzzle.goals, after)
    or every at in 0..count { after.links.has(puzzle.solution.links[at]) }

  if count > 0 {
    hints_gather_the_solution(puzzle, drawn, count - 1)
    before = after_hints(puzzle, drawn, count - 1)

    // Links that fill the sky, and are all the solution's, are the whole of it.
    if before.links.all(link => puzzle.solution.links.has(link)) {
      pigeonhole(before.links, link => link, puzzle.solution.links)
    }
  }
}
