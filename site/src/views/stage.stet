// The canvas.
import browser
import ../picture/brush { Brush }
import ../picture/painting { paint }
import ../picture/scene { Scene }
import ../game
import ./gestures

pub view Stage() {
  // The dock has a button for everything that the pointer can do here.
  <div class="stage" role="presentation" on.click={gestures.click(event)}>
    <canvas
      role="img"
      aria-label={description()}
      class.can-haul={game.can_churn}
      class.can-pick={gestures.hand.pointing_at is not none}
      on.mount={await animate(element)}
      on.pointerdown={gestures.press(event)}
      on.pointermove={gestures.move(event)}
      on.pointerup={gestures.release(event)}
      on.pointercancel={gestures.cancel()}
      on.pointerleave={gestures.leave()}
    ></canvas>
  </div>
}

fn description() -> Text {
  names = game.myth.sea.kept.map(thing => game.narrator.name(thing))
  if names.is_empty() { return "Two gods in a white sea" }
  below = game.grudges.map(grudge => {
    state = grudge.outcome().map(outcome => outcome.name) else "grudge"
    ". Beneath the waves, a {state} with the {game.narrator.name(grudge.thing)}"
  })

  "A world in a white sea, with {names.join(", ")}{below.join("")}"
}

fn animate(canvas: HTMLCanvasElement) {
  brush = Brush(canvas.get_context("2d") else return)
  var scene = Scene(game.myth, game.phase)
  var last_frame = await Window.next_frame()
  loop {
    now = await Window.next_frame()
    if Window.matches_media("(prefers-reduced-motion: reduce)") {
      scene = Scene(game.myth, game.phase)
    } else {
      scene.advance(game.myth, game.phase, gestures.hand, (now - last_frame) / 1000.0)
    }

    last_frame = now
    if fit(canvas) { paint(brush, scene) }
  }
}

// Gives the canvas a pixel for each of the screen's, and returns false if it has no room at all.
fn fit(canvas: HTMLCanvasElement) -> Bool {
  density = min(window.device_pixel_ratio, 2.0)
  width = (F64(canvas.client_width) * density).to_int_clamped(0, 8192)
  height = (F64(canvas.client_height) * density).to_int_clamped(0, 8192)
  if canvas.width != width { canvas.width = width }
  if canvas.height != height { canvas.height = height }
  width > 0 and height > 0
}
