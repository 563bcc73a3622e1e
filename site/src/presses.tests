// The options appear under the pointer, so every way of choosing has to ignore a stray press.
import test_tabs { BrowserTab, css, wait }
import ./playing {
  Spot, click_at, click_here, click_in_picture, go_on, hoard, middle_of, offered, on_canvas,
  open_myth, open_on_phone, point_in_picture, save_elsewhere, saved_code, tap_at,
}
import ./samples { churned, needs_met, one_need_left }

with test_tabs

// Each control's myth, and how long it takes to appear and then to come to rest.
table Control | code: Str      | appears_after: Duration | rests_after: Duration {
  card        | "2-"           | 1400ms                  | 750ms
  bubble      | "2-"           | 1400ms                  | 750ms
  tile        | churned        | 0ms                     | 400ms
  offering    | "{needs_met}6" | 0ms                     | 400ms
}

fn open_as_it_appears(control: Control) -> BrowserTab {
  tab = open_myth(control.code)
  tab.press("enter")
  wait(control.appears_after + 10ms)
  expect tab.count(css(".choice")) == 1
  tab
}

fn point_at_control(tab: BrowserTab, control: Control) {
  if control != :bubble { return tab.hover(css(".choice button:last-child")) }
  point_in_picture(tab, 805.0, 650.0)
}

// A click on the title comes first, so that this one isn't part of a run.
fn click_afresh(tab: BrowserTab, control: Control) {
  tab.click(css("h1"))
  point_at_control(tab, control)
  click_here(tab)
}

// There has to be time to see the options.

test "no control takes a click until it has come to rest, and then it does" {
  set_time_limit(2m)
  control = each(Control.card, Control.bubble, Control.tile, Control.offering)
  tab = open_as_it_appears(control)
  for _ in 0..3 {
    click_afresh(tab, control)
    wait((control.rests_after - 50ms) / 3)
  }

  click_afresh(tab, control)
  expect saved_code(tab) == control.code
  wait(100ms)
  click_afresh(tab, control)
  expect saved_code(tab).size == control.code.size + 1
}

test "a tile takes no press in its first moment" {
  tab = open_myth(churned)
  tab.press("enter")
  wait(350ms)
  tab.click("birds")
  expect saved_code(tab) == churned
  wait(100ms)
  tab.click("wolves")
  expect saved_code(tab) == "{churned}9"
}

test "a second click on the rope doesn't keep a thing that's still under the sea" {
  tab = open_myth("2-")
  click_in_picture(tab, 805.0, 690.0)
  wait(1450ms)
  click_in_picture(tab, 805.0, 690.0)
  expect offered(tab).size == 3 and saved_code(tab) == "2-"
}

test "no button takes a press that began before it came to rest, however long it's held" {
  set_time_limit(2m)
  control = each(Control.card, Control.tile, Control.offering)
  tab = open_as_it_appears(control)
  point_at_control(tab, control)
  tab.pointer_down()
  wait(2s)
  tab.pointer_up()
  expect saved_code(tab) == control.code
}

test "a grab at the rope doesn't keep the bubble that rises under it" {
  tab = open_as_it_appears(:bubble)
  point_at_control(tab, :bubble)
  tab.pointer_down()
  wait(2s)
  tab.pointer_up()
  expect saved_code(tab) == "2-"
}

test "a finger elsewhere doesn't change whether the mouse's press on a bubble began in time" {
  is_in_time = each(false, true)
  tab = open_as_it_appears(:bubble)
  if is_in_time { wait(1s) }
  point_at_control(tab, :bubble)
  tab.pointer_down()
  wait(1s)
  tab.finger_down(css("h1"), 5.0, 5.0)
  wait(1s)
  tab.pointer_up()
  expect saved_code(tab) == if is_in_time { "2-x" } else { "2-" }
}

// Time while the page is hidden doesn't count.

test "back from another tab, a click on the bare rope doesn't keep what has yet to rise" {
  tab = open_myth("2-")
  tab.click("Churn the sea")
  wait(300ms)
  tab.hide()
  wait(5s)
  tab.show()
  wait(100ms)
  click_in_picture(tab, 805.0, 690.0)
  expect saved_code(tab) == "2-"
  wait(2s)
  click_here(tab)
  expect saved_code(tab) == "2-x"
}

fn stay_away(tab: BrowserTab, time: Duration) {
  tab.hide()
  wait(time)
  tab.show()
}

test "a control comes to rest by the time that it has been seen, added up over every visit" {
  set_time_limit(3m)
  control = each(Control.card, Control.bubble, Control.tile, Control.offering)
  absence = each(100ms, 1h)
  tab = open_myth(control.code)
  tab.press("enter")
  stay_away(tab, control.appears_after + absence)
  for _ in 0..2 {
    wait((control.rests_after - 50ms) / 2)
    stay_away(tab, absence)
    click_afresh(tab, control)
    expect saved_code(tab) == control.code
  }

  wait(100ms)
  click_afresh(tab, control)
  expect saved_code(tab).size == control.code.size + 1
}

test "a control that has come to rest is still at rest after a visit to another tab" {
  tab = open_myth("2-")
  go_on(tab)
  stay_away(tab, 5s)
  tab.click("Keep the sea gods")
  expect saved_code(tab) == "2-b"
}

test "the time that one choice was seen for doesn't count toward the next" {
  tab = open_as_it_appears(:card)
  wait(700ms)
  tab.hide()
  save_elsewhere(tab, churned)
  tab.show()
  tab.click("Let the gods rest")
  wait(350ms)
  click_afresh(tab, :tile)
  expect saved_code(tab) == churned
}

// It takes one whole press, on one option.

// The claim about who may choose would let the cards or the tiles do it on a timer.
test "a choice that's left alone is never made" {
  control = each(Control.card, Control.tile, Control.offering)
  tab = open_as_it_appears(control)
  tab.hide()
  wait(24h)
  expect saved_code(tab) == control.code
}

test "a right click neither churns nor keeps" {
  tab = open_myth("2-")
  tab.right_click(css("canvas"))
  wait(2s)
  expect tab.is_enabled("Churn the sea")
  go_on(tab)
  tab.right_click("Keep the sea gods")
  expect saved_code(tab) == "2-"
}

test "a press that slides from one card to another keeps nothing" {
  tab = open_myth("2-")
  go_on(tab)
  tab.hover("Keep the sea gods")
  tab.pointer_down()
  tab.hover("Keep the rope churns")
  tab.pointer_up()
  expect saved_code(tab) == "2-"
}

test "a press that slides from one bubble to another, off one or onto one keeps nothing" {
  tab = open_myth("2-")
  go_on(tab)
  for (from, to) in [(395.0, 600.0), (600.0, 702.0), (702.0, 600.0)] {
    point_in_picture(tab, from, 650.0)
    tab.pointer_down()
    point_in_picture(tab, to, 650.0)
    tab.pointer_up()
    expect hoard(tab).is_empty()
  }
}

test "a long press on a card keeps it, but only as it's lifted" {
  tab = open_myth("2-")
  go_on(tab)
  tab.hover("Keep the sea gods")
  tab.pointer_down()
  wait(3s)
  expect saved_code(tab) == "2-"
  tab.pointer_up()
  expect saved_code(tab) == "2-b"
}

// The later clicks of a double click choose nothing, and hurry nothing.

// A page test can't give a count to a click on the canvas.
test "no button takes a later click in a row, however long it has been there" {
  control = each(Control.card, Control.tile, Control.offering)
  tab = open_as_it_appears(control)
  for count in ["2", "3", "9"] {
    wait(500ms)
    tab.fire_event(css(".choice button:last-child"), "click", detail: count)
  }

  expect saved_code(tab) == control.code
  tab.fire_event(css(".choice button:last-child"), "click", detail: "1")
  expect saved_code(tab).size == control.code.size + 1
}

test "a double click on the way to a choice doesn't make the choice" {
  tab = open_myth(churned)
  (dock, button) = (tab.bounding_box(css(".dock")), tab.bounding_box("Let the gods rest"))

  // This point is on the button, and then on one of the tiles that take its place.
  tab.point_at(css(".dock"), button.x + 50.0 - dock.x, button.y + 35.0 - dock.y)
  for _ in 0..2 {
    tab.pointer_down()
    tab.pointer_up()
    wait(100ms)
  }

  expect tab.count(css(".tile")) == 12
}

test "someone who keeps on clicking through the churning doesn't keep the card that comes" {
  tab = open_myth("2-")
  go_on(tab)

  // A click's `detail` is how many there have been in a row.
  for count in ["2", "3", "9"] { tab.fire_event("Keep the sea gods", "click", detail: count) }
  expect offered(tab).size == 3 and saved_code(tab) == "2-"
  tab.fire_event("Keep the sea gods", "click", detail: "1")
  expect saved_code(tab) == "2-b"
}

test "the second half of a slow double click doesn't choose for the people" {
  tab = open_myth(churned)
  tab.click("Let the gods rest")
  wait(450ms)
  tab.fire_event("wolves", "click", detail: "2")
  expect saved_code(tab) == churned
}

test "a double click on a bubble keeps it, and doesn't go on to the next turn" {
  tab = open_myth("2-")
  go_on(tab)
  point_in_picture(tab, 600.0, 650.0)
  tab.double_click(css("canvas"))
  wait(4s)
  expect saved_code(tab) == "2-b" and tab.is_enabled("Churn the sea")
}

test "a second click on the sixth need's tile doesn't stir anything" {
  tab = open_myth(one_need_left)
  go_on(tab)
  tab.click("frogs")
  expect tab.is_disabled("Something stirs below")
  tab.fire_event("Something stirs below", "click")
  wait(1500ms)
  expect tab.count(css(".tile")) == 0 and tab.is_enabled("Something stirs below")
}

test "pressing on while a choice settles doesn't hurry the next one" {
  tab = open_myth(churned)
  go_on(tab)
  tab.click("wolves")
  tab.press("enter")
  wait(2s)
  expect tab.count(css(".tile")) == 0 and tab.is_enabled("Go on")
}

// A run of quick taps in one place chooses nothing.

const first_tap = Tap { ms: 1000.0, x: 100.0, y: 200.0 }

expect first_tap.repeats(first_tap)
expect Tap { ms: 1749.0, x: 76.0, y: 232.0 }.repeats(first_tap)
expect not Tap { ..first_tap, ms: 1750.0 }.repeats(first_tap)
expect not Tap { ..first_tap, x: 130.0, y: 170.0 }.repeats(first_tap)

// A spot just inside the top of the control, with nothing to choose above it.
fn top_of(tab: BrowserTab, control: Control) -> Spot {
  if control == :bubble {
    canvas = tab.bounding_box(css("canvas"))
    (x, y) = on_canvas(tab, 805.0, 578.0)
    return Spot { x: (canvas.x + x).round(), y: (canvas.y + y).round() }
  }

  box = tab.bounding_box(css(".choice button:last-child"))
  Spot { x: (box.x + box.width / 2.0).round(), y: (box.y + 10.0).round() }
}

type Pointer = mouse | finger

fn press_at(tab: BrowserTab, pointer: Pointer, spot: Spot) {
  if pointer == :mouse { click_at(tab, spot) } else { tap_at(tab, spot) }
}

test "no run of quick presses in one place chooses, however long, and the first slow one does" {
  set_time_limit(3m)
  control = each(Control.card, Control.bubble, Control.tile, Control.offering)
  pointer = each(Pointer.mouse, Pointer.finger)
  tab = open_as_it_appears(control)
  top = top_of(tab, control)
  for step, gap in [0ms, 749ms, 600ms, 50ms, 749ms, 300ms, 749ms] {
    wait(gap)

    // The hand wanders, so that it ends up far from where it began.
    press_at(tab, pointer, Spot { x: top.x + 5.0 * F64(step % 3), y: top.y + 7.0 * F64(step) })
  }

  expect saved_code(tab) == control.code
  wait(750ms)
  press_at(tab, pointer, Spot { ..top, y: top.y + 42.0 })
  expect saved_code(tab).size == control.code.size + 1
}

test "a quick press chooses only if it's over 40 pixels from one that was on something else" {
  set_time_limit(3m)
  control = each(Control.card, Control.bubble, Control.tile, Control.offering)
  tab = open_as_it_appears(control)
  top = top_of(tab, control)
  for (left, up, chooses) in [(24.0, 32.0, false), (0.0, 40.0, false), (25.0, 32.0, true)] {
    wait(1s)
    click_at(tab, Spot { x: top.x - left, y: top.y - up })
    wait(600ms)
    click_at(tab, top)
    expect saved_code(tab).size == control.code.size + Int(chooses)
  }
}

test "a press that closes a dialog from outside is one of a run too" {
  tab = open_as_it_appears(:card)
  top = top_of(tab, :card)
  tab.click("Name the gods")
  wait(1s)
  form = tab.bounding_box(css(".naming"))
  tab.point_at(css(".naming"), top.x - form.x, top.y - form.y)
  click_here(tab)
  wait(600ms)
  expect not tab.is_visible("Save the names")
  click_at(tab, top)
  expect saved_code(tab) == "2-"
}

test "a press on a dialog's own button is one of a run too" {
  tab = open_on_phone("2-")
  go_on(tab)
  tab.tap("Name the gods")
  wait(1s)
  spot = middle_of(tab, "Save the names")
  tab.tap("Save the names")
  wait(600ms)
  tap_at(tab, spot)
  expect saved_code(tab) == "2-"
  wait(1s)
  tap_at(tab, spot)
  expect saved_code(tab) == "2-x"
}

// The browser sends no click for a press on a button that has gone.
test "a press that's under way as the cards come is one of a run too" {
  tab = open_myth("2-")
  spot = middle_of(tab, "Churn the sea")
  click_at(tab, spot)
  wait(1300ms)
  tab.pointer_down()
  wait(300ms)
  tab.pointer_up()
  wait(700ms)
  click_at(tab, spot)
  expect saved_code(tab) == "2-"
  wait(1s)
  click_at(tab, spot)
  expect saved_code(tab) == "2-x"
}

test "a key chooses even in the middle of a run of presses" {
  set_time_limit(2m)
  control = each(Control.card, Control.tile, Control.offering)
  tab = open_as_it_appears(control)
  keep_tapping(tab, top_of(tab, control), 3, 500ms)

  // This one slides off the button, so it has no click.
  point_at_control(tab, control)
  tab.pointer_down()
  tab.hover(css("#question"))
  tab.pointer_up()
  expect saved_code(tab) == control.code
  tab.press_in(css(".choice button:last-child"), "enter")
  expect saved_code(tab).size == control.code.size + 1
}

fn keep_tapping(tab: BrowserTab, spot: Spot, count: Int, gap: Duration) {
  tap_at(tab, spot)
  for _ in 1..count {
    wait(gap)
    tap_at(tab, spot)
  }
}

test "impatient taps on Let the gods rest don't choose the tile that comes under them" {
  (count, gap) = each((2, 500ms), (4, 300ms), (3, 450ms))
  tab = open_on_phone("4242-5wt6xdy4l1ra")
  spot = middle_of(tab, "Let the gods rest", right: 30.0)
  keep_tapping(tab, spot, count, gap)
  expect saved_code(tab) == "4242-5wt6xdy4l1ra"
  wait(1s)
  tap_at(tab, spot)
  expect saved_code(tab) == "4242-5wt6xdy4l1ray"
}

test "a quick tap on a tile that's far from the button chooses it" {
  tab = open_on_phone("4242-5wt6xdy4l1ra")
  tap_at(tab, middle_of(tab, "Let the gods rest", right: 30.0))
  wait(500ms)
  tab.tap("cattle")
  expect saved_code(tab) == "4242-5wt6xdy4l1ra5"
}

test "tapping away at Churn the sea keeps nothing" {
  tab = open_on_phone("4242-")
  spot = middle_of(tab, "Churn the sea")
  keep_tapping(tab, spot, 10, 500ms)
  expect saved_code(tab) == "4242-"
  wait(1s)
  tap_at(tab, spot)
  expect saved_code(tab) == "4242-9"
}

test "two taps on Something stirs below make no offering" {
  tab = open_on_phone(needs_met)
  spot = middle_of(tab, "Something stirs below", right: 30.0)
  keep_tapping(tab, spot, 2, 500ms)
  expect saved_code(tab) == needs_met
  wait(1s)
  tap_at(tab, spot)
  expect saved_code(tab).size == needs_met.size + 1
}
