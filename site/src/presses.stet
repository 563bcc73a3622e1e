// Whether a press chooses. A choice can't be undone, and the options appear under the pointer, so a
// press chooses nothing if it begins before they can be seen, or if it's one of a quick run.
import tab
import ./game
import ./phases { rising_time }
import ./rules/things { Thing }

// Every click on a card, a tile or a bubble ends up here.
pub fn choose(thing: Thing, click: PointerEvent) {
  if @can_choose and not is_stray(click) { game.choose(thing) }
}

fn is_stray(click: PointerEvent) -> Bool {
  // A key is no part of a run.
  if click.click_count == 0 { return false }

  // These are the later clicks of a double click.
  if click.click_count > 1 { return true }

  // A screen reader's click may come of no press at all.
  lift = @latest_lift else return false
  lift.is_ignored and tap_of(click).repeats(lift.tap)
}

// The cards come to rest once the bubbles have risen, and the tiles after this long.
const glancing_time = 400ms

var are_options_at_rest = false
pub live can_choose = game.phase == :asking and @are_options_at_rest and not game.is_visiting

task let_options_come_to_rest {
  restart on game.phase

  @are_options_at_rest = false
  if game.phase != :asking { return }
  await sleep_in_sight(if game.myth.step() is :churning(_) { rising_time } else { glancing_time })
  @are_options_at_rest = true
}

// Sleeps until the page has been showing for this long in all.
fn sleep_in_sight(time: Duration) {
  var seen = 0ms
  while seen < time {
    await until tab.visible
    (since, left) = (Clock.monotonic(), time - seen)
    await race(() => await sleep(left), () => { await until not tab.visible })
    seen += Clock.monotonic() - since
  }
}

// How the latest press began. A haul that raises the bubbles began too soon to keep one.
type Start = too_soon | in_time(bubble: Thing?)

var start = Start.in_time(none)

// Hears every press of a finger or a mouse, on anything. A second pointer that comes down elsewhere
// doesn't take a bubble from the first.
pub fn begin() { begin_on(held_bubble()) }

// Hears a press on the picture, and which bubble's place it's in.
pub fn begin_on(bubble: Thing?) {
  @start = if @can_choose { :in_time(bubble) } else { :too_soon }
}

fn held_bubble() -> Thing? {
  if @start is :in_time(bubble) { bubble } else { none }
}

// Hears a click on the picture, which keeps a bubble only if the press began on that same one.
pub fn choose_bubble(bubble: Thing?, click: PointerEvent) {
  held = held_bubble() else return
  @start = :in_time(none)
  if bubble == held { choose(held, click) }
}

data Lift { tap: Tap, is_ignored: Bool }

var latest_lift: Lift? = none

// A press is counted as it's lifted, since it has no click if what it was on has gone by then.
pub fn end(lift: PointerEvent) {
  tap = tap_of(lift)
  is_in_a_run = @latest_lift is some(before) and tap.repeats(before.tap)
  @latest_lift = Lift { tap, is_ignored: @start == :too_soon or is_in_a_run }
}

// When a finger or a mouse button was lifted, and where in the window, in CSS pixels.
data Tap { ms: F64, x: F64, y: F64 }

fn tap_of(event: PointerEvent) -> Tap {
  Tap { ms: event.time_stamp, x: event.client_x, y: event.client_y }
}

const quick_ms = 750.0
const near_pixels = 40.0

// The page can't know what someone meant by a tap, so it goes by how soon it follows the one
// before, and how near.
fn Tap.repeats(self, before: Tap) -> Bool {
  @ms - before.ms < quick_ms and (@x - before.x).hypot(@y - before.y) <= near_pixels
}
