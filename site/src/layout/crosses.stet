// Where the cross that marks a loss goes.
import ../rules/network { Link }
import ./chart { Chart }
import ./link_numbers { LinkNumber, boxes_of_numbers }
import ./pixels { box_round }

// In the chart's units, a cross stands this far short of its star, clear of its light.
const cross_gap = 34.0

// This is in pixels, and allows for a message's keeping to one side of its link.
const cross_size = 14.0

// How far along a link to mark a loss, from 0 to 1. Where the cross would be hidden, it goes
// further back, or else in between the star and its name.
pub fn cross_along(chart: Chart, numbers: Map<Link, LinkNumber>, from: Size, to: Size) -> F64 {
  (start, star) = (chart.star_pixel(from), chart.star_pixel(to))
  length = start.distance_to(star)
  covers = chart.footprints().flat_map(it => [it.name, it.years])
    + chart.tag_boxes.values()
    + boxes_of_numbers(chart, numbers)
  var gap = cross_gap * chart.scale()
  while gap < length / 2.0 {
    cross = box_round(star.toward(start, gap / length), cross_size, cross_size)
    if not covers.any(cover => cover.overlaps(cross)) { return 1.0 - gap / length }
    gap += 2.0
  }

  1.0 - cross_size / length
}
