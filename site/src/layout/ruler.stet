// Measures the map. Its lettering doesn't shrink with it, and depends on the device's fonts, so
// only the browser knows how much room a star takes up.
import browser
import page { Rect }
import ./chart { Extent, Footprint, Layout }

// Measuring takes a real browser, so a test of many runs puts its own ruler in this one's place.
pub port Ruler {
  // It's none if nothing is laid out.
  measure_map() -> Layout?
}

pub data BrowserRuler {}

pub BrowserRuler is Ruler {
  fn measure_map(self) -> Layout? {
    map = try document.query_selector(".chart")
    (bodies, names, years) =
      (boxes_in(map, ".star"), boxes_in(map, ".name"), boxes_in(map, ".years"))
    tags = boxes_in(map, ".tag")
    Layout {
      width: map.get_bounding_client_rect().width,
      stars: List.filled_by(bodies.size, at => Footprint {
        body: bodies[at],
        name: names[at],
        years: years[at],
        tag: Extent { width: tags[at].width, height: tags[at].height },
      }),
    }
  }
}

fn boxes_in(map: Element, selector: Str) -> List<Rect> {
  corner = map.get_bounding_client_rect()
  map.query_selector_all(selector).map(part => {
    box = part.get_bounding_client_rect()
    Rect { x: box.x - corner.x, y: box.y - corner.y, width: box.width, height: box.height }
  })
}

pub helper ruler() {
  pub var layout: Layout? = none

  pub fn watch(map: Element) {
    @layout = Ruler.measure_map()
    if @layout is none { return }
    observer = ResizeObserver(_ => @layout = Ruler.measure_map())
    observer.observe(map)
    for lettering in map.query_selector_all(".name, .years, .tag") { observer.observe(lettering) }
  }
}
