// What the pointer does on the canvas: it hauls the rope, and it picks a bubble.
import ../game
import ../picture/bubbles { thing_at }
import ../picture/geometry { frame_for }
import ../picture/scene { Hand }
import ../rules/things { Thing }

// In the picture's units, a full pull to one side and the whole of one churning.
const stroke = 110.0
const churning_distance = 1100.0

data Haul { pointer: Int, start: F64, x: F64, distance: F64 = 0.0 }

var haul: Haul? = none
var point: (F64, F64)? = none

// A bubble is kept only by a press that began on it, and not by the end of a haul that raised it.
var pressed: Thing? = none

pub live hand = Hand {
  hauling: @haul.map(held => ((held.x - held.start) / stroke).clamp(-1.0, 1.0)),
  pointing_at: bubble_at(@point),
}

fn bubble_at(place: (F64, F64)?) -> Thing? {
  (x, y) = try place
  if game.can_choose { thing_at(game.myth.sea.offer(), x, y) } else { none }
}

fn locate(event: PointerEvent) -> (F64, F64) {
  frame_for(event.width, event.height).locate(event.x, event.y)
}

pub fn press(event: PointerEvent) {
  if event.button != 0 { return }
  @pressed = bubble_at(locate(event))
  (x, _) = locate(event)
  if game.can_churn { @haul = Haul { pointer: event.id, start: x, x } }
}

pub fn move(event: PointerEvent) {
  @point = locate(event)
  held = @haul else return
  if held.pointer != event.id { return }
  (x, _) = locate(event)
  distance = held.distance + (x - held.x).abs()
  if distance < churning_distance {
    @haul = Haul { ..held, x, distance }
  } else {
    @haul = none
    game.finish_churning()
  }
}

// If the rope is let go early, the gods finish by themselves.
pub fn release(event: PointerEvent) {
  if @haul?.pointer != event.id { return }
  @haul = none
  if game.can_churn { game.go_on() }
}

pub fn cancel() { @haul = none }

pub fn leave() { @point = none }

pub fn click(event: PointerEvent) {
  began_on = @pressed.take() else return
  if bubble_at(locate(event)) == began_on { game.choose(began_on, event) }
}
