// What the pointer does on the canvas: it hauls the rope, and it picks a bubble.
import ../game
import ../picture/bubbles { thing_at }
import ../picture/geometry { frame_for }
import ../picture/scene { Hand }
import ../presses
import ../rules/things { Thing }

// In the picture's units, a full pull to one side and the whole of one churning.
const stroke = 110.0
const churning_distance = 1100.0

data Haul { pointer: Int, start: F64, x: F64, distance: F64 = 0.0 }

var haul: Haul? = none
var point: (F64, F64)? = none

pub live hand = Hand {
  hauling: @haul.map(held => ((held.x - held.start) / stroke).clamp(-1.0, 1.0)),
  pointing_at: if presses.can_choose { bubble_at(@point) } else { none },
}

// The bubble whose place this is, whether or not it has risen yet.
fn bubble_at(place: (F64, F64)?) -> Thing? {
  (x, y) = try place
  thing_at(game.myth.sea.offer(), x, y)
}

fn locate(event: PointerEvent) -> (F64, F64) {
  frame_for(event.width, event.height).locate(event.x, event.y)
}

pub fn press(event: PointerEvent) {
  if event.button != 0 { return }
  presses.begin_on(bubble_at(locate(event)))
  (x, _) = locate(event)
  if game.can_churn { @haul = Haul { pointer: event.id, start: x, x } }
}

pub fn move(event: PointerEvent) {
  @point = locate(event)
  held = @haul else return
  if held.pointer != event.id { return }
  (x, _) = locate(event)
  distance = held.distance + (x - held.x).abs()
  if distance < churning_distance {
    @haul = Haul { ..held, x, distance }
  } else {
    @haul = none
    game.finish_churning()
  }
}

// If the rope is let go early, the gods finish by themselves.
pub fn release(event: PointerEvent) {
  if @haul?.pointer != event.id { return }
  @haul = none
  if game.can_churn { game.go_on() }
}

pub fn cancel() { @haul = none }

pub fn leave() { @point = none }

pub fn click(event: PointerEvent) { presses.choose_bubble(bubble_at(locate(event)), event) }
