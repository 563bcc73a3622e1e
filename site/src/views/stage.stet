// The canvas.
import browser
import ../picture/brush { Brush }
import ../picture/scene
import ../game

pub view Stage() {
  <canvas role="img" aria-label="The world" on.mount={await animate(element)}></canvas>
}

fn animate(canvas: HTMLCanvasElement) {
  brush = Brush(canvas.get_context("2d") else return)
  loop {
    now = await Window.next_frame()
    if fit(canvas) { scene.paint(brush, game.gods, now / 1000.0) }
  }
}

// Gives the canvas a pixel for each of the screen's, and returns false if it has no room at all.
fn fit(canvas: HTMLCanvasElement) -> Bool {
  density = min(window.device_pixel_ratio, 2.0)
  width = (F64(canvas.client_width) * density).to_int_clamped(0, 8192)
  height = (F64(canvas.client_height) * density).to_int_clamped(0, 8192)
  if canvas.width != width { canvas.width = width }
  if canvas.height != height { canvas.height = height }
  width > 0 and height > 0
}
