// Where things really are on the page. A test that asks moves to Chromium.
import test_tabs { BoundingBox, BrowserTab, css }

pub fn is_within(box: BoundingBox, map: BoundingBox) -> Bool {
  map.x <= box.x <= map.x + map.width - box.width
    and map.y <= box.y <= map.y + map.height - box.height
}

// A warning touches its own note, so those two are given a fraction of a pixel above and below.
pub table Figures | selector: Str    | slack: F64 {
  numbers         | ".length"        | 0.0
  distances       | ".distance"      | 0.0
  notes           | ".note, .spoils" | 0.1
}

// The words of each that's off the map, or lies on a star, its lettering or another figure.
pub fn in_the_way(tab: BrowserTab, figures: Figures) -> List<Text> {
  boxes = tab.bounding_boxes(css(".chart, .star, .star .name, .years, .length, .tag > *"))
  (map, everything, slack) = (boxes[0], boxes[1..], figures.slack)
  var found = List<Text>()
  for at, box in tab.bounding_boxes(css(figures.selector)) {
    inside = BoundingBox { ..box, y: box.y + slack, height: box.height - 2.0 * slack }
    if not is_within(box, map) or everything.count(other => other.overlaps(inside)) > 1 {
      found.push(tab.texts(css(figures.selector))[at])
    }
  }

  found
}

// These are measured from the corner of `frame`, which holds them, so scrolling changes nothing.
pub fn boxes_in(tab: BrowserTab, frame: Str, parts: Str) -> List<BoundingBox> {
  boxes = tab.bounding_boxes(css("{frame}, {parts}"))
  boxes[1..].map(box => BoundingBox { ..box, x: box.x - boxes[0].x, y: box.y - boxes[0].y })
}

pub fn map_and_timeline(tab: BrowserTab) -> List<BoundingBox> {
  boxes_in(tab, ".stage", ".chart, .timeline")
}
