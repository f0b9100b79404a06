// Spots and boxes on the screen. They're from the map's top left corner, unless something says not.
import page { Rect }

// A chart's `Point` is in the drawing's own units. `Chart.to_pixel` and `to_point` convert them.
pub data Pixel { x: F64, y: F64 }

pub fn Pixel.distance_to(self, other: Pixel) -> F64 { (other.x - @x).hypot(other.y - @y) }

pub fn Pixel.toward(self, other: Pixel, fraction: F64) -> Pixel {
  Pixel { x: @x + (other.x - @x) * fraction, y: @y + (other.y - @y) * fraction }
}

pub fn box_round(middle: Pixel, width: F64, height: F64) -> Rect {
  Rect { x: middle.x - width / 2.0, y: middle.y - height / 2.0, width, height }
}

pub fn is_clear(box: Rect, taken: [Rect], map: Rect) -> Bool {
  0.0 <= box.x <= map.width - box.width
    and 0.0 <= box.y <= map.height - box.height
    and not taken.any(other => other.overlaps(box))
}
