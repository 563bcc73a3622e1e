// The page can't know what someone meant by a tap or a click, so it goes by how soon it follows the
// one before, and how near.

const quick_ms = 750.0
const near_pixels = 40.0

// When a finger or a mouse button was lifted, and where in the window, in CSS pixels.
pub data Tap { ms: F64, x: F64, y: F64 }

pub fn Tap.repeats(self, before: Tap) -> Bool {
  @ms - before.ms < quick_ms and (@x - before.x).hypot(@y - before.y) <= near_pixels
}

const first = Tap { ms: 1000.0, x: 100.0, y: 200.0 }

expect first.repeats(first)
expect Tap { ms: 1749.0, x: 76.0, y: 232.0 }.repeats(first)
expect not Tap { ..first, ms: 1750.0 }.repeats(first)
expect not Tap { ..first, x: 130.0, y: 170.0 }.repeats(first)
