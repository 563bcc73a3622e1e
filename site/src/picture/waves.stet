// The white sea, as rows of scallops that grow toward the viewer.
import browser
import math { pi }
import ./brush { Brush }
import ./geometry { Frame, horizon }

// How the rows rock at one instant, with the time and with the rope.
pub data Rocking { frame: Frame, seconds: F64, pull: F64 }

// Paints the rows from `top` down to `bottom`. Whatever is painted between two calls stands in the
// water there.
pub fn paint_waves(brush: Brush, rocking: Rocking, top: F64, bottom: F64) {
  var y = horizon + 8.0, row = 0
  while y < bottom {
    radius = 22.0 + (y - horizon) * 0.13
    if y >= top { paint_row(brush.pen, rocking, row, y, radius) }
    y += radius * 0.42
    row += 1
  }
}

fn paint_row(pen: CanvasRenderingContext2D, rocking: Rocking, row: Int, y: F64, radius: F64) {
  // The rope drags alternate rows opposite ways.
  direction = if row % 2 == 0 { 1.0 } else { -1.0 }
  sway = 0.16 * (rocking.seconds * 0.7 + F64(row) * 0.9).sin() + 0.3 * rocking.pull * direction
  first = (rocking.frame.left / (2.0 * radius)).floor() - 1.0
  start = radius * (2.0 * first + F64(row % 2) + sway)

  count = ((rocking.frame.right - start) / (2.0 * radius)).to_int_clamped(0, 1000) + 2
  centers = List.filled_by(count, index => start + 2.0 * radius * F64(index))

  pen.begin_path()
  pen.move_to(start - radius, y + radius)
  for x in centers { pen.ellipse(x, y, radius, radius * 0.52, 0, pi, 0) }
  pen.line_to(start + 2.0 * radius * F64(count), y + radius)
  pen.fill_style = if row % 2 == 0 { "#fffdf8" } else { "#faf4e9" }
  pen.fill()
  pen.stroke_style = "#aaa8c2"
  pen.line_width = 0.6 + radius * 0.016
  pen.stroke()

  pen.begin_path()
  for x in centers {
    for ripple in [radius * 0.72, radius * 0.44] {
      pen.move_to(x - ripple, y)
      pen.ellipse(x, y, ripple, ripple * 0.52, 0, pi, 0)
    }
  }

  pen.stroke_style = "#e2dde2"
  pen.stroke()
}
