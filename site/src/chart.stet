// Where things go on the map. The drawing has its own units, whatever its size on the screen.
import ./rules/network { Link }
import ./rules/stars { Star }

pub data Point { x: F64, y: F64 }

pub fn Point.distance_to(self, other: Point) -> F64 { (other.x - @x).hypot(other.y - @y) }

pub fn Point.toward(self, other: Point, fraction: F64) -> Point {
  Point { x: @x + (other.x - @x) * fraction, y: @y + (other.y - @y) * fraction }
}

// `points` has the place of each star.
pub data Chart { width: F64, height: F64, points: List<Point> }

// The room round the outermost stars, for their names.
const margin = 72.0

// Fits the stars to the map, at one scale both ways, so that a link looks as long as it is. An
// upright chart is turned on its side, for a phone.
pub fn Chart.of(stars: [Star], is_upright: Bool) -> Chart {
  (width, height) = if is_upright { (560.0, 800.0) } else { (1000.0, 530.0) }
  xs = stars.map(star => F64(if is_upright { star.y } else { star.x }))
  ys = stars.map(star => F64(if is_upright { star.x } else { star.y }))
  ((middle_x, across), (middle_y, down)) = (middle_and_extent(xs), middle_and_extent(ys))
  scale = min((width - 2.0 * margin) / across, (height - 2.0 * margin) / down)

  // A star's name hangs below it, so the whole sky is lifted a little.
  points = List.filled_by(stars.size, at => Point {
    x: width / 2.0 + (xs[at] - middle_x) * scale,
    y: height / 2.0 + (ys[at] - middle_y) * scale - 12.0,
  })

  Chart { width, height, points }
}

fn middle_and_extent(values: [F64]) -> (F64, F64) {
  (low, high) = (values.min() else 0.0, values.max() else 0.0)
  ((low + high) / 2.0, max(high - low, 1.0))
}

pub fn Chart.percent_across(self, point: Point) -> F64 { 100.0 * point.x / @width }

pub fn Chart.percent_down(self, point: Point) -> F64 { 100.0 * point.y / @height }

// A link that's dragged to within this distance of a star snaps to it.
const reach = 64.0

pub fn Chart.star_near(self, point: Point) -> Size? {
  nearest = try @points.min_by(star => star.distance_to(point))
  if nearest.distance_to(point) <= reach { @points.find(nearest) } else { none }
}

// A label that's this far from everything else is easy to read and to press.
const label_room = 62.0
const label_fractions: List<F64> = [0.5, 0.42, 0.58, 0.34, 0.66, 0.26, 0.74]

// Where each link's length is written. That's its middle, unless something else is in the way.
pub fn Chart.label_points(self, links: [Link]) -> List<Point> {
  names = @points.map(point => Point { x: point.x, y: point.y + 42.0 })
  var taken = @points + names
  for link in links {
    (start, end) = (@points[link.a], @points[link.b])
    spots = label_fractions.map(fraction => start.toward(end, fraction))
    taken.push(spots.min_by(spot => -room_at(spot, taken)) else panic("there's no fraction to try"))
  }

  taken[taken.size - links.size..]
}

fn room_at(spot: Point, taken: [Point]) -> F64 {
  min(taken.map(other => spot.distance_to(other)).min() else label_room, label_room)
}
