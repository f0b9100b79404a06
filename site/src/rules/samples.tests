// Skies and links for the tests to try.
import ./cast { Name }
import ./chapters { chapters }
import ./network { Link }
import ./stars { position }

pub fn links_in_chapter(number: Int, pairs: [(Name, Name)]) -> List<Link> {
  stars = chapters[number - 1].puzzle.solution.stars
  pairs.map(((one, other)) => Link.between(position(stars, one), position(stars, other)))
}
