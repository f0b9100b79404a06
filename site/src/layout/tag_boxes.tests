import random
import ../outlook { outlook_of }
import ../rules/chapters { chapters }
import ../rules/network { Network }
import ../rules/plan { Leg, Plan }
import ../rules/puzzle { Goal, Puzzle }
import ../rules/samples { attempt_at, two_random_puzzles }
import ../sizes { crowded_widths, narrowest_map, number_height, number_width, star_radius }
import ../tags { tags_of }
import ./chart { Footprint, Layout }
import ./link_numbers { laid_out, numbers_for }

// The size of each star's tag, in lettering that's wider than most fonts make it.
fn tag_sizes(goals: [Goal], plan: Plan, network: Network, chosen: Size?) -> List<Extent>? {
  outlook = try outlook_of(plan, network, chosen)
  tags_of(goals, network, chosen, outlook).map(found => {
    tag = found else return Extent {}
    height = if tag.spoils.is_empty() { 17.0 } else { 32.0 }
    Extent { width: 10.0 + 6.5 * F64(tag.text.size), height }
  })
}

// Tries the notes, whatever is planned and chosen.
fn furthest_tag(puzzle: Puzzle, network: Network, is_upright: Bool, width: F64) -> F64 {
  furthest_of(all_tag_sizes(puzzle, network), network, is_upright, width)
}

// Checks that each of these sets of tags is in the clear, and gives the furthest that any tag is
// from the middle of its star.
fn furthest_of(all_sizes: [List<Extent>], network: Network, is_upright: Bool, width: F64) -> F64 {
  bare = laid_out(network.stars, is_upright, width)
  numbers = numbers_for(bare, network.links)
  covered =
    numbers.values().map(it => box_round(bare.to_pixel(it.middle), number_width, number_height))
  var furthest = 0.0
  for sizes in all_sizes {
    stars = List.filled_by(sizes.size, at => Footprint { ..bare.footprints()[at], tag: sizes[at] })
    tags = tag_boxes_for(Chart { ..bare, layout: Layout { width, stars } }, numbers)
    expect tags.size == sizes.count(size => size.width > 0.0)
    var taken = stars.flat_map(star => [star.body, star.name, star.years]) + covered
    for at, tag in tags {
      expect (tag.width, tag.height) == (sizes[at].width, sizes[at].height)
      expect not taken.any(other => other.overlaps(tag))
      expect 0.0 <= tag.x <= width - tag.width
      expect 0.0 <= tag.y <= width * bare.height / bare.width - tag.height
      taken.push(tag)
      if tether_end(bare, at, tag) is some(end) {
        furthest = max(furthest, end.distance_to(bare.points[at]) * bare.scale())
      }
    }
  }

  furthest
}

fn all_tag_sizes(puzzle: Puzzle, network: Network) -> List<List<Extent>> {
  var all = List<List<Extent>>()
  for goal in puzzle.goals {
    for leg in Leg.all {
      for star in 0..=network.stars.size {
        chosen = if star < network.stars.size { some(star) } else { none }
        sizes = tag_sizes(puzzle.goals, Plan { goal, leg }, network, chosen) else continue
        if not all.has(sizes) { all.push(sizes) }
      }
    }
  }

  all
}

fn part_of(puzzle: Puzzle, bits: Int) -> Network {
  links = puzzle.solution.links
  puzzle.with_links(links.filter(link => (bits >> (links.find(link) else 0)) & 1 == 1))
}

// A note that's within this many pixels of the middle of its star touches it.
const touching = star_radius + 2.0

// With a whole solution drawn, these have too many warnings for every note to touch its star.
table furthest_allowed(chapter: Int, is_upright: Bool) -> F64 {
  5  | false => 44.0
  7  | true  => 28.5
  10 | true  => 100.5
  10 | false => 58.5
  _  | _     => touching
}

// The maps are those of two phones, the narrowest sideways one, and that of a window 641 wide.
test "with any part of a chapter's solution drawn, every note is in the clear" {
  set_time_limit(120s)
  chapter = each(1..=chapters.size)
  puzzle = chapters[chapter - 1].puzzle
  (is_upright, width) =
    each((true, 360.0), (true, 390.0), (false, narrowest_map(false)), (false, 641.0))
  (links, is_roomy) = (puzzle.solution.links, width == 390.0 or width == 641.0)
  for bits in 0..(1 << links.size) - 1 {
    furthest = furthest_tag(puzzle, part_of(puzzle, bits), is_upright, width)

    // On a map with a little more room, every note touches its star.
    if is_roomy { expect furthest < touching }
  }

  // With all of it drawn, the notes depend on the newest link, and nearly every one has a warning.
  for newest in links {
    whole = puzzle.with_links(links.filter(link => link != newest) + [newest])
    furthest = furthest_tag(puzzle, whole, is_upright, width)
    if is_roomy { expect furthest < furthest_allowed(chapter, is_upright) }
  }
}

// With each star chosen in turn, and no plan.
fn distance_sizes(count: Size) -> List<List<Extent>> {
  List.filled_by(count, chosen => List.filled_by(count, star => {
    if star == chosen { Extent {} } else { Extent { width: 76.0, height: 20.0 } }
  }))
}

// The width is the seed, so every run tries the same skies and links. With new ones each time, it
// would fail now and then. In the last chapter, on an upright map under 330 wide, a few sets of
// links in a thousand leave no room for a note as large as these. views/notes.tests tries one on
// the page, where it fits.
test "at each crowded width, with links drawn at random, every note and distance is in the clear" {
  is_upright = each(true, false)
  width = narrowest_map(is_upright) + F64(each(0..crowded_widths))
  var rng = random.new(width.to_int_clamped())
  for puzzle in two_random_puzzles(edit rng) + two_random_puzzles(edit rng) {
    network = attempt_at(puzzle.solution, edit rng)
    _ = furthest_tag(puzzle, network, is_upright, width)
    _ = furthest_of(distance_sizes(network.stars.size), network, is_upright, width)
  }
}
