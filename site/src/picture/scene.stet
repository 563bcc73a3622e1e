// Paints the whole picture, from the back to the front.
import browser
import ../story/gods { Gods }
import ./brush { Brush }
import ./churn { paint_churning }
import ./geometry { frame_for, horizon }
import ./sky { paint_sky }
import ./waves { Swell, paint_waves }

const gods_waterline = 760.0

pub fn paint(brush: Brush, gods: Gods, seconds: F64) {
  pen = brush.pen
  frame = frame_for(F64(pen.canvas.width), F64(pen.canvas.height))
  pen.set_transform(
    frame.scale,
    0,
    0,
    frame.scale,
    -frame.left * frame.scale,
    -frame.top * frame.scale,
  )
  pen.line_cap = :round
  pen.line_join = :round

  pull = 0.12 * seconds.sin()
  swell = Swell { frame, seconds, pull }
  paint_sky(brush, frame, 0.0)
  paint_waves(brush, swell, horizon, gods_waterline)
  paint_churning(brush, gods, pull, false, 0.0)
  paint_waves(brush, swell, gods_waterline, frame.bottom + 60.0)
}
