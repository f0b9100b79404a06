// Boxes on the screen, in pixels.
import page { Rect }
import ./chart { Point }

pub fn box_round(middle: Point, width: F64, height: F64) -> Rect {
  Rect { x: middle.x - width / 2.0, y: middle.y - height / 2.0, width, height }
}

pub fn is_clear(box: Rect, taken: [Rect], map: Rect) -> Bool {
  0.0 <= box.x <= map.width - box.width
    and 0.0 <= box.y <= map.height - box.height
    and not taken.any(other => other.overlaps(box))
}
