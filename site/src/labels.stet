// Where each link's length is written, and each loss is marked. This works in pixels, as a label's
// size is fixed in those.
import page { Rect }
import ./chart { Chart, Footprint, Point }
import ./rules/network { Link }

// These are in the chart's units. If the label stands off its link, a stem joins it to `foot`.
pub data Label { middle: Point, foot: Point? = none }

// The size of `.length` in star_map.css, with a pixel to spare all round.
const label_width = 44.0
const label_height = 26.0

// Up to this far to one side, a label still has its link running through it.
const leeway = 10.0

// A label that's this far from every other link can't be taken for theirs.
const label_room = 30.0

data Line { start: Point, end: Point }

fn Line.length(self) -> F64 { @start.distance_to(@end) }

fn Line.nearest_to(self, point: Point) -> Point {
  along = (point.x - @start.x) * (@end.x - @start.x) + (point.y - @start.y) * (@end.y - @start.y)
  @start.toward(@end, (along / @length().powi(2)).clamp(0.0, 1.0))
}

fn Line.distance_to(self, point: Point) -> F64 { @nearest_to(point).distance_to(point) }

// Places on both sides of the line, at this distance from it, from its middle outward.
fn Line.spots(self, aside: F64) -> List<Point> {
  (right, down) = ((@start.y - @end.y) * aside / @length(), (@end.x - @start.x) * aside / @length())
  var spots = List<Point>()
  for percent in 0..=40 by 2 {
    for along in [50 - percent, 50 + percent] {
      on_line = @start.toward(@end, F64(along) / 100.0)
      for side in [1.0, -1.0] {
        spots.push(Point { x: on_line.x + side * right, y: on_line.y + side * down })
      }
    }
  }

  spots
}

// The shortest links have the least room, so they choose first, in whatever order they were drawn.
pub fn labels_for(chart: Chart, links: [Link]) -> Map<Link, Label> {
  scale = chart.scale()
  map = chart.bounds()
  in_turn = links.sorted_by(link => (line_of(chart, link).length(), link.a, link.b))
  var taken = chart.footprints().flat_map(star => [star.body, star.name, star.years])
  var labels = Map<Link, Label>()
  for link in in_turn {
    line = line_of(chart, link)
    others = links.filter(other => other != link).map(other => line_of(chart, other))
    spot = nearest_clear_spot(line, others, taken, map) else line.start.toward(line.end, 0.5)
    taken.push(box_at(spot))
    labels[link] = Label {
      middle: spot.scaled(1.0 / scale),
      foot: foot_of_stem(line, spot, chart.footprints()).map(foot => foot.scaled(1.0 / scale)),
    }
  }

  labels
}

// In the chart's units, a cross stands this far short of its star, clear of its light.
const cross_gap = 34.0

// This is in pixels, and allows for a message's keeping to one side of its link.
const cross_size = 14.0

// How far along a link to mark a loss, from 0 to 1. Where the cross would be hidden, it goes
// further back, or else in between the star and its name.
pub fn cross_along(chart: Chart, labels: Map<Link, Label>, from: Size, to: Size) -> F64 {
  (start, star) = (chart.points[from].scaled(chart.scale()), chart.points[to].scaled(chart.scale()))
  length = start.distance_to(star)
  covers = chart.footprints().flat_map(it => [it.name, it.years])
    + chart.tags.values()
    + labels.values().map(label => box_of(chart, label))
  var gap = cross_gap * chart.scale()
  while gap < length / 2.0 {
    cross = box_round(star.toward(start, gap / length), cross_size, cross_size)
    if not covers.any(cover => cover.overlaps(cross)) { return 1.0 - gap / length }
    gap += 2.0
  }

  1.0 - cross_size / length
}

fn line_of(chart: Chart, link: Link) -> Line {
  Line {
    start: chart.points[link.a].scaled(chart.scale()),
    end: chart.points[link.b].scaled(chart.scale()),
  }
}

// Of the clear places that are nearest the line, this picks the first with the most room.
fn nearest_clear_spot(line: Line, others: [Line], taken: [Rect], map: Rect) -> Point? {
  var aside = 0.0
  while aside < map.width {
    clear = line.spots(aside).filter(spot => is_clear(box_at(spot), taken, map))
    if clear.min_by(spot => -room_at(spot, others)) is some(best) { return best }
    aside += 3.0
  }

  none
}

// A stem keeps its foot off the lettering, where it would read as a decimal point.
fn foot_of_stem(line: Line, spot: Point, stars: [Footprint]) -> Point? {
  if line.distance_to(spot) <= leeway { return none }
  bare = line.spots(0.0).filter(point => not stars.any(star => star.has_lettering_at(point)))
  bare.min_by(point => point.distance_to(spot)) else line.nearest_to(spot)
}

fn box_at(spot: Point) -> Rect { box_round(spot, label_width, label_height) }

pub fn box_of(chart: Chart, label: Label) -> Rect { box_at(label.middle.scaled(chart.scale())) }

pub fn box_round(middle: Point, width: F64, height: F64) -> Rect {
  Rect { x: middle.x - width / 2.0, y: middle.y - height / 2.0, width, height }
}

pub fn is_clear(box: Rect, taken: [Rect], map: Rect) -> Bool {
  0.0 <= box.x <= map.width - box.width
    and 0.0 <= box.y <= map.height - box.height
    and not taken.any(other => other.overlaps(box))
}

fn room_at(spot: Point, lines: [Line]) -> F64 {
  min(lines.map(line => line.distance_to(spot)).min() else label_room, label_room)
}
