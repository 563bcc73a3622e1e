// Follows every press of a finger or a mouse, on anything, to tell which clicks may not be meant.
import ./rules/taps { Tap }

data Press { tap: Tap, is_stray: Bool }

var began_too_soon = false
var latest: Press? = none

pub fn begin(can_choose: Bool) { @began_too_soon = not can_choose }

// A press is counted as it's lifted, since it has no click if what it was on has gone by then.
pub fn end(lift: PointerEvent) {
  tap = tap_of(lift)
  is_in_a_run = @latest is some(before) and tap.repeats(before.tap)
  @latest = Press { tap, is_stray: @began_too_soon or is_in_a_run }
}

// Whether a click comes of a press that began before the options could be seen, or of one in a
// quick run. A key's click has a count of 0, and a screen reader's may come of no press at all.
pub fn is_stray(click: PointerEvent) -> Bool {
  if click.click_count != 1 { return click.click_count > 1 }
  @latest is some(press) and press.is_stray and tap_of(click).repeats(press.tap)
}

fn tap_of(event: PointerEvent) -> Tap {
  Tap { ms: event.time_stamp, x: event.client_x, y: event.client_y }
}
