// Where each link's number goes. This works in pixels, as a number's size is fixed in those.
import page { Rect }
import ../rules/network { Link }
import ./chart { Chart, Footprint, Point }
import ./pixels { Pixel, box_round, is_clear }

// If the number stands off its link, a stem joins it to `foot`.
pub data LinkNumber { middle: Point, foot: Point? = none }

// The size of `.length` in star_map.css, with a pixel to spare all round.
const box_width = 44.0
const box_height = 26.0

// Up to this far to one side, a number still has its link running through it.
const leeway = 10.0

// A number that's this far from every other link can't be taken for theirs.
const enough_room = 30.0

data Segment { start: Pixel, end: Pixel }

fn Segment.length(self) -> F64 { @start.distance_to(@end) }

fn Segment.nearest_to(self, pixel: Pixel) -> Pixel {
  along = (pixel.x - @start.x) * (@end.x - @start.x) + (pixel.y - @start.y) * (@end.y - @start.y)
  @start.toward(@end, (along / @length().powi(2)).clamp(0.0, 1.0))
}

fn Segment.distance_to(self, pixel: Pixel) -> F64 { @nearest_to(pixel).distance_to(pixel) }

// Spots on both sides of the line, at this distance from it, from its middle outward.
fn Segment.spots(self, aside: F64) -> List<Pixel> {
  (right, down) = ((@start.y - @end.y) * aside / @length(), (@end.x - @start.x) * aside / @length())
  var spots = List<Pixel>()
  for percent in 0..=40 by 2 {
    for along in [50 - percent, 50 + percent] {
      on_line = @start.toward(@end, F64(along) / 100.0)
      for side in [1.0, -1.0] {
        spots.push(Pixel { x: on_line.x + side * right, y: on_line.y + side * down })
      }
    }
  }

  spots
}

// The shortest links have the least room, so they choose first, in whatever order they were drawn.
pub fn numbers_for(chart: Chart, links: [Link]) -> Map<Link, LinkNumber> {
  map = chart.bounds()
  in_turn = links.sorted_by(link => (line_of(chart, link).length(), link.a, link.b))
  var taken = chart.boxes_of_stars()
  var numbers = Map<Link, LinkNumber>()
  for link in in_turn {
    line = line_of(chart, link)
    others = links.filter(other => other != link).map(other => line_of(chart, other))
    spot = nearest_clear_spot(line, others, taken, map) else line.start.toward(line.end, 0.5)
    taken.push(box_at(spot))
    numbers[link] = LinkNumber {
      middle: chart.to_point(spot),
      foot: foot_of_stem(line, spot, chart.footprints()).map(foot => chart.to_point(foot)),
    }
  }

  numbers
}

fn line_of(chart: Chart, link: Link) -> Segment {
  Segment { start: chart.star_pixel(link.a), end: chart.star_pixel(link.b) }
}

// Of the clear spots that are nearest the line, this picks the first with the most room.
fn nearest_clear_spot(line: Segment, others: [Segment], taken: [Rect], map: Rect) -> Pixel? {
  var aside = 0.0
  while aside < map.width {
    clear = line.spots(aside).filter(spot => is_clear(box_at(spot), taken, map))
    if clear.min_by(spot => -room_at(spot, others)) is some(best) { return best }
    aside += 3.0
  }

  none
}

// A stem keeps its foot off the lettering, where it would read as a decimal point.
fn foot_of_stem(line: Segment, spot: Pixel, stars: [Footprint]) -> Pixel? {
  if line.distance_to(spot) <= leeway { return none }
  bare = line.spots(0.0).filter(pixel => not stars.any(star => star.has_lettering_at(pixel)))
  bare.min_by(pixel => pixel.distance_to(spot)) else line.nearest_to(spot)
}

fn box_at(spot: Pixel) -> Rect { box_round(spot, box_width, box_height) }

pub fn boxes_of_numbers(chart: Chart, numbers: Map<Link, LinkNumber>) -> List<Rect> {
  numbers.values().map(number => box_at(chart.to_pixel(number.middle)))
}

fn room_at(spot: Pixel, lines: [Segment]) -> F64 {
  min(lines.map(line => line.distance_to(spot)).min() else enough_room, enough_room)
}
