// The picture has its own units, whatever the size of the canvas.

pub const width = 1200.0
pub const height = 800.0
pub const middle = 600.0
pub const horizon = 400.0

// Where something is drawn. `size` is what a length of 100 in its sketch comes to.
pub data Pose {
  x: F64,
  y: F64,
  size: F64 = 100.0,
  angle: F64 = 0.0,
  is_flipped: Bool = false,
  opacity: F64 = 1.0,
}

// The part of the world that a canvas shows. That's the whole picture, with more sky and sea round
// it if the canvas has another shape.
pub data Frame { scale: F64, left: F64, top: F64, right: F64, bottom: F64 }

pub fn frame_for(canvas_width: F64, canvas_height: F64) -> Frame {
  scale = min(canvas_width / width, canvas_height / height)
  (across, down) = (canvas_width / scale, canvas_height / scale)

  // Spare height goes mostly to the sky.
  (left, top) = ((width - across) / 2.0, (height - down) * 0.75)
  Frame { scale, left, top, right: left + across, bottom: top + down }
}

// Turns a point on the canvas into a point in the picture.
pub fn Frame.locate(self, x: F64, y: F64) -> (F64, F64) { (@left + x / @scale, @top + y / @scale) }

// Carries something across the frame for ever, going `margin` out of sight at each side.
pub fn Frame.wrap(self, x: F64, margin: F64) -> F64 {
  @left - margin + (x - @left + margin).floor_mod(@right - @left + 2.0 * margin)
}

pub fn mix(from: F64, to: F64, amount: F64) -> F64 { from + (to - from) * amount }

// Goes smoothly from 0 to 1 as `amount` does, and stays there beyond either end.
pub fn ease(amount: F64) -> F64 {
  within = amount.clamp(0.0, 1.0)
  within * within * (3.0 - 2.0 * within)
}

// A number from 0 to 1 that looks random, but is the same in every frame.
pub fn scatter(index: Int, salt: Int) -> F64 {
  ((F64(index) * 12.9898 + F64(salt) * 78.233).sin() * 43758.5453).floor_mod(1.0)
}
