// Which boxes on the screen the pointer is in, or has passed over.
import page { Rect }

// In pixels from the window's top left corner.
pub data Point { x: F64, y: F64 }

pub fn Point.is_in(self, box: Rect) -> Bool {
  box.x <= @x <= box.x + box.width and box.y <= @y <= box.y + box.height
}

// Whether a straight move touches the box. It misses if it's all to one side of the box, or if the
// box's corners are all to one side of it.
pub fn crosses(from: Point, to: Point, box: Rect) -> Bool {
  (left, right, top, bottom) = (box.x, box.x + box.width, box.y, box.y + box.height)
  if max(from.x, to.x) < left or min(from.x, to.x) > right { return false }
  if max(from.y, to.y) < top or min(from.y, to.y) > bottom { return false }
  sides = [(left, top), (right, top), (left, bottom), (right, bottom)].map(
    ((x, y)) => (to.x - from.x) * (y - from.y) - (to.y - from.y) * (x - from.x)
  )
  sides.any(side => side <= 0.0) and sides.any(side => side >= 0.0)
}
