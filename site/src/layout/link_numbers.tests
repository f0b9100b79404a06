import random
import ../rules/chapters { chapters }
import ../rules/network { links_of }
import ../rules/samples { every_link, two_random_puzzles }
import ../rules/stars { Star, star_at }
import ../rules/uncharted { uncharted }
import ../sizes { crowded_widths, narrowest_map, number_height, number_width, star_radius }
import ./chart { Footprint, Layout }

test "two links that cross at their middles have their numbers apart, and away from the crossing" {
  chart = Chart.of([star_at(0, 0), star_at(400, 400), star_at(400, 0), star_at(0, 400)], false)
  links = links_of([(0, 1), (2, 3)])
  spots = numbers_for(chart, links).values().map(number => chart.to_pixel(number.middle))
  expect not box_at(spots[0]).overlaps(box_at(spots[1]))
  for at, spot in spots {
    expect line_of(chart, links[at]).distance_to(spot) < 0.01
    expect 30.0 <= spot.distance_to(Pixel { x: 500.0, y: 253.0 }) < 45.0
  }
}

// This is apart from the chart's own conversion, which it checks.
fn on_screen(point: Point, chart: Chart, width: F64) -> Pixel {
  Pixel { x: point.x * (width / chart.width), y: point.y * (width / chart.width) }
}

// A chart that's this many pixels wide, with lettering that's larger than most fonts make it.
pub fn laid_out(stars: [Star], is_upright: Bool, width: F64) -> Chart {
  chart = Chart.of(stars, is_upright)
  footprints = chart.points.map(point => {
    at = on_screen(point, chart, width)
    Footprint {
      body: Rect {
        x: at.x - star_radius,
        y: at.y - star_radius,
        width: 2.0 * star_radius,
        height: 2.0 * star_radius,
      },
      name: Rect { x: at.x - 36.0, y: at.y + 20.0, width: 72.0, height: 20.0 },
      years: Rect { x: at.x - 38.0, y: at.y + 39.0, width: 76.0, height: 16.0 },
    }
  })

  Chart { ..chart, layout: Layout { width, stars: footprints } }
}

test "whatever is drawn, each number is in the clear, and on its link or tied to it" (seed: Int) {
  var rng = random.new(seed)
  puzzle = two_random_puzzles(edit rng)[rng.below(2)]
  is_upright = rng.chance(0.5)
  width = narrowest_map(is_upright) + F64(rng.below(crowded_widths))
  chart = laid_out(puzzle.solution.stars, is_upright, width)
  var all = every_link(chart.points.size)
  rng.shuffle(edit all)

  // The shortest links make the worst crowd.
  if rng.chance(0.5) { all.sort_by(link => puzzle.solution.delay(link.a, link.b)) }
  links = puzzle.with_links(all).links
  numbers = numbers_for(chart, links)
  expect numbers == numbers_for(chart, links.reversed())

  var taken = chart.footprints().flat_map(star => [star.body, star.name, star.years])
  for link in links {
    number = numbers.get(link) else panic("a link has no number")
    spot = on_screen(number.middle, chart, width)
    box = Rect {
      x: spot.x - number_width / 2.0,
      y: spot.y - number_height / 2.0,
      width: number_width,
      height: number_height,
    }

    expect not taken.any(other => other.overlaps(box))
    expect 0.0 <= box.x <= width - box.width
    expect 0.0 <= box.y <= width * chart.height / chart.width - box.height
    taken.push(box)
    if number.foot is some(foot) {
      expect line_of(chart, link).distance_to(on_screen(foot, chart, width)) < 0.01
    } else {
      expect line_of(chart, link).distance_to(spot) < number_height / 2.0
    }
  }
}

test "on the smallest maps, no star's lettering lies on another's" (seed: Int) {
  is_upright = each(true, false)
  width = narrowest_map(is_upright)
  for puzzle in [uncharted(random.new(seed).below(1_000_000))] + chapters.map(it => it.puzzle) {
    var taken = List<Rect>()
    for star in laid_out(puzzle.solution.stars, is_upright, width).footprints() {
      expect not taken.any(other => other.overlaps(star.name) or other.overlaps(star.years))
      taken.extend([star.name, star.years])
    }
  }
}
