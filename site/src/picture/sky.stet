// The sky is a long dusk, unless the sun has been kept.
import browser
import ./brush { Brush }
import ./geometry { Frame, horizon }

const dusk: List<Text> = ["#171a40", "#343272", "#8a5a94", "#eba592"]
const day: List<Text> = ["#1f5c8f", "#3f92ad", "#9fcdbf", "#fbe3a4"]

pub fn paint_sky(brush: Brush, frame: Frame, daylight: F64) {
  if daylight < 1.0 { wash(brush.pen, frame, dusk, 1.0) }
  if daylight > 0.0 { wash(brush.pen, frame, day, daylight) }
}

fn wash(pen: CanvasRenderingContext2D, frame: Frame, colors: [Text], opacity: F64) {
  gradient = pen.create_linear_gradient(0, frame.top, 0, horizon)
  for index, stop in [0.0, 0.45, 0.8, 1.0] { gradient.add_color_stop(stop, colors[index]) }
  pen.global_alpha = opacity
  pen.fill_style = gradient
  pen.fill_rect(frame.left, frame.top, frame.right - frame.left, horizon + 20.0 - frame.top)
  pen.global_alpha = 1
}
