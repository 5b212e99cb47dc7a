// The drawing pin that a pinned happening wears.
import ./sketch { Area, Sketch, blob, curve, haloed, oval, patch, placed }

// No ink is further than this above its point.
const pin_height = 104.0

// Its point is at the origin. It leans away from the heap, so as to hide none of the things.
pub fn drawing_pin() -> Sketch {
  upright: Sketch = [
    patch(:grey, [-6, -42, 6, -42, 0, 0]),
    blob(:red, [-29, -41, -20, -57, 20, -57, 29, -41, 0, -35]),
    blob(:red, [-15, -53, -15, -53, -12, -76, 12, -76, 15, -53, 15, -53, 0, -49]),
    oval(:red, 0, -78, 24, 13),
    curve([-14, -79, -7, -84, 2, -85], ink: :white),
  ]

  haloed(placed(upright, 0, 0, tilt: -0.3), 3)
}

// A pin that's `size` tall, stuck as high in a picture's prop as the top of its frame allows.
pub fn stuck_in(prop: Area, frame_top: F64, size: F64) -> Sketch {
  y = max(prop.top + prop.height() / 8, frame_top + size)
  placed(drawing_pin(), prop.middle().x, y, scale: size / pin_height)
}
