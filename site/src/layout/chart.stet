// Where things go on the map. The drawing has its own units, whatever its size on the screen.
import page { Rect }
import ../rules/stars { Star }
import ./pixels { Pixel }

// This is in the drawing's units. A spot on the screen is a `Pixel`.
pub data Point { x: F64, y: F64 }

pub fn Point.distance_to(self, other: Point) -> F64 { (other.x - @x).hypot(other.y - @y) }

pub fn Point.toward(self, other: Point, fraction: F64) -> Point {
  Point { x: @x + (other.x - @x) * fraction, y: @y + (other.y - @y) * fraction }
}

// The map as it is on the screen, in pixels from its top left corner.
pub data Layout { width: F64, stars: List<Footprint> }
pub data Footprint { body: Rect, name: Rect, years: Rect, tag: Extent = Extent {} }
pub data Extent { width: F64 = 0.0, height: F64 = 0.0 }

// A spot that's within this many pixels of a name or its years counts as on them.
const lettering_edge = 3.0

pub fn Footprint.has_lettering_at(self, pixel: Pixel) -> Bool {
  is_on(pixel, @name) or is_on(pixel, @years)
}

fn is_on(pixel: Pixel, box: Rect) -> Bool {
  box.x - lettering_edge <= pixel.x <= box.x + box.width + lettering_edge
    and box.y - lettering_edge <= pixel.y <= box.y + box.height + lettering_edge
}

// `points` has one for each star. There's no layout until the map has been measured, and then
// `tag_boxes` has the box of each star's distance or note, in pixels.
pub data Chart {
  width: F64,
  height: F64,
  points: List<Point>,
  layout: Layout? = none,
  tag_boxes: Map<Size, Rect> = Map(),
}

// The room round the outermost stars for their names, in the drawing's units.
const margin = 72.0

// Fits the stars to the map, at one scale both ways, so that a link looks as long as it is. An
// upright chart is turned on its side, for a phone.
pub fn Chart.of(stars: [Star], is_upright: Bool) -> Chart {
  (width, height) = if is_upright { (560.0, 800.0) } else { (1000.0, 530.0) }
  xs = stars.map(star => F64(if is_upright { star.y } else { star.x }))
  ys = stars.map(star => F64(if is_upright { star.x } else { star.y }))
  ((middle_x, across), (middle_y, down)) = (middle_and_extent(xs), middle_and_extent(ys))
  scale = min((width - 2.0 * margin) / across, (height - 2.0 * margin) / down)

  // A star's name hangs below it, so the whole sky is lifted a little.
  points = List.filled_by(stars.size, at => Point {
    x: width / 2.0 + (xs[at] - middle_x) * scale,
    y: height / 2.0 + (ys[at] - middle_y) * scale - 12.0,
  })

  Chart { width, height, points }
}

fn middle_and_extent(values: [F64]) -> (F64, F64) {
  (low, high) = (values.min() else 0.0, values.max() else 0.0)
  ((low + high) / 2.0, max(high - low, 1.0))
}

// The pixels in one of the drawing's units.
pub fn Chart.scale(self) -> F64 { max(@layout?.width else @width, 1.0) / @width }

pub fn Chart.to_pixel(self, point: Point) -> Pixel {
  Pixel { x: point.x * @scale(), y: point.y * @scale() }
}

pub fn Chart.to_point(self, pixel: Pixel) -> Point {
  units = 1.0 / @scale()
  Point { x: pixel.x * units, y: pixel.y * units }
}

pub fn Chart.star_pixel(self, star: Size) -> Pixel { @to_pixel(@points[star]) }

pub fn Chart.bounds(self) -> Rect {
  Rect { x: 0.0, y: 0.0, width: @width * @scale(), height: @height * @scale() }
}

pub fn Chart.footprints(self) -> List<Footprint> { @layout?.stars else [] }

pub fn Chart.boxes_of_stars(self) -> List<Rect> {
  @footprints().flat_map(star => [star.body, star.name, star.years])
}

pub fn Chart.percent_across(self, point: Point) -> F64 { 100.0 * point.x / @width }

pub fn Chart.percent_down(self, point: Point) -> F64 { 100.0 * point.y / @height }

// A link that's dragged to within this many units of a star snaps to it.
const reach = 64.0

// A star's name, years and tag count as part of it, even where another star is nearer.
pub fn Chart.star_near(self, point: Point) -> Size? {
  pixel = @to_pixel(point)
  if @footprints().find_where(star => star.has_lettering_at(pixel)) is some(at) { return at }
  for at, tag in @tag_boxes {
    if is_on(pixel, tag) { return at }
  }

  nearest = try @points.min_by(star => star.distance_to(point))
  if nearest.distance_to(point) <= reach { @points.find(nearest) } else { none }
}
