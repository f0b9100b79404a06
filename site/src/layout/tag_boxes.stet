// Where each star's tag goes, in pixels. ../tags.stet has what it says.
import page { Rect }
import ../rules/network { Link }
import ./chart { Chart, Extent, Point }
import ./link_numbers { LinkNumber, boxes_of_numbers }
import ./pixels { Pixel, box_round, is_clear }

// A tag keeps this far from everything else.
const padding = 1.0

// Each search for room goes this much further from the star than the last.
const step = 3.0

// The ways to lie against a star, the best first. Each is a side of it, and then how far the tag
// slides along that side, where 1 would be the corner.
const sides: List<(F64, F64)> = [(0.0, -1.0), (1.0, 0.0), (-1.0, 0.0), (0.0, 1.0)]

const slides: List<F64> = [
  0.0, 0.15, -0.15, 0.3, -0.3, 0.45, -0.45, 0.6, -0.6, 0.75, -0.75, 0.9, -0.9,
]

// A tag that the others crowd out gets to choose before them. A star has no box here if its tag is
// empty, or if there's still no room for it.
pub fn tag_boxes_for(chart: Chart, numbers: Map<Link, LinkNumber>) -> Map<Size, Rect> {
  stars = chart.footprints()
  fixed = chart.boxes_of_stars() + boxes_of_numbers(chart, numbers)
  var early = List<Size>()
  var rest = List.filled_by(stars.size, at => Size(at)).filter(at => stars[at].tag.width > 0.0)
  loop {
    var taken = copy fixed, boxes = Map<Size, Rect>()
    for at in reverse early { find_room(chart, [at], edit taken, edit boxes) }
    find_room(chart, rest, edit taken, edit boxes)
    crowded_out = rest.find_where(at => not boxes.has(at)) else return boxes
    early.push(rest.remove(crowded_out))
  }
}

// Each of these tags tries each spot before any tries a worse one, so none takes the one above
// another's star.
fn find_room(chart: Chart, waiting: [Size], edit taken: List<Rect>, edit boxes: Map<Size, Rect>) {
  stars = chart.footprints()
  var gap = 0.0
  while not waiting.all(at => boxes.has(at)) and gap < chart.bounds().width {
    for slide in slides {
      for side in sides {
        for at in waiting {
          if boxes.has(at) { continue }
          star = stars[at]
          middle = beside(star.body, star.tag, side, slide, gap)
          room = box_round(middle, star.tag.width + padding, star.tag.height + padding)
          if not is_clear(room, taken, chart.bounds()) { continue }
          taken.push(room)
          boxes[at] = box_round(middle, star.tag.width, star.tag.height)
        }
      }
    }

    gap += step
  }
}

// The middle of a tag that's on one side of a star.
fn beside(body: Rect, tag: Extent, side: (F64, F64), slide: F64, gap: F64) -> Pixel {
  across = (body.width + tag.width) / 2.0 + padding + gap
  down = (body.height + tag.height) / 2.0 + padding + gap
  Pixel {
    x: body.x + body.width / 2.0 + across * if side.0 == 0.0 { slide } else { side.0 },
    y: body.y + body.height / 2.0 + down * if side.1 == 0.0 { slide } else { side.1 },
  }
}

// Where a line from the star meets its tag. One that sits squarely on top of its star needs none.
pub fn tether_end(chart: Chart, at: Size, tag: Rect) -> Point? {
  star = chart.star_pixel(at)
  is_centered = (tag.x + tag.width / 2.0 - star.x).abs() < 1.0
  is_on_top = (chart.footprints()[at].body.y - tag.y - tag.height).abs() < step
  if is_centered and is_on_top { return none }
  end = Pixel {
    x: star.x.clamp(tag.x, tag.x + tag.width),
    y: star.y.clamp(tag.y, tag.y + tag.height),
  }

  chart.to_point(end)
}

// How far a tag is from its usual spot, just above its star.
pub fn shift_of(chart: Chart, at: Size) -> Pixel {
  tag = chart.tag_boxes.get(at) else return Pixel { x: 0.0, y: 0.0 }
  body = chart.footprints()[at].body
  Pixel { x: tag.x + tag.width / 2.0 - body.x - body.width / 2.0, y: tag.y + tag.height - body.y }
}
