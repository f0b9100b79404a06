// Skies and links for the tests to try.
import random { Rng }
import ./cast { Name }
import ./chapters { chapters }
import ./network { Link, Network }
import ./puzzle { Puzzle }
import ./stars { position }
import ./uncharted { uncharted }

pub fn links_in_chapter(number: Int, pairs: [(Name, Name)]) -> List<Link> {
  stars = chapters[number - 1].puzzle.solution.stars
  pairs.map(((one, other)) => Link.between(position(stars, one), position(stars, other)))
}

pub fn every_link(star_count: Size) -> List<Link> {
  var links = List<Link>()
  for b in 0..star_count {
    for a in 0..b { links.push(Link { a, b }) }
  }

  links
}

// A chapter, and a made-up sky of those that New sky can give.
pub fn two_random_puzzles(edit rng: Rng) -> List<Puzzle> {
  [chapters[rng.below(chapters.size)].puzzle, uncharted(rng.below(1_000_000))]
}

// Stands for a player who has kept some of the solution's links, and drawn the rest at random.
pub fn attempt_at(solution: Network, edit rng: Rng) -> Network {
  var links = rng.sample(solution.links, rng.below(solution.links.size))
  for _ in 0..solution.budget {
    ends = rng.sample(List.filled_by(solution.stars.size, at => at), 2)
    links.push(Link.between(ends[0], ends[1]))
  }

  solution.with_links(links)
}
