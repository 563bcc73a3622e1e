// The options appear under the pointer, so every way of choosing has to ignore a stray press.
import test_tabs { BrowserTab, css, wait }
import ../playing { Spot, middle_of, on_canvas, open_myth, open_on_phone, saved_code, tap_at }

with test_tabs

// Each control's myth, and how long it takes to appear and then to come to rest.
table Control | code: Str                  | appears_after: Duration | rests_after: Duration {
  card        | "2-"                       | 1400ms                  | 750ms
  bubble      | "2-"                       | 1400ms                  | 750ms
  tile        | "7-ivn39rguoe5a"           | 0ms                     | 400ms
  offering    | "4242-5bc6hgy8v1325231v86" | 0ms                     | 400ms
}

fn open_as_it_appears(control: Control) -> BrowserTab {
  tab = open_myth(control.code)
  tab.press("enter")
  wait(control.appears_after + 10ms)
  expect tab.count(css(".choice")) == 1
  tab
}

fn point_at(tab: BrowserTab, control: Control) {
  if control != :bubble { return tab.hover(css(".choice button:last-child")) }
  (x, y) = on_canvas(tab, 805.0, 650.0)
  tab.point_at(css("canvas"), x, y)
}

fn click(tab: BrowserTab) {
  tab.pointer_down()
  tab.pointer_up()
}

test "no control takes a click until it has come to rest, and then it does" {
  control = each(Control.card, Control.bubble, Control.tile, Control.offering)
  tab = open_as_it_appears(control)
  point_at(tab, control)
  for _ in 0..3 {
    click(tab)
    wait((control.rests_after - 50ms) / 3)
  }

  click(tab)
  expect saved_code(tab) == control.code
  wait(100ms)
  click(tab)
  expect saved_code(tab).size == control.code.size + 1
}

// A page test can't give a count to a click on the canvas.
test "no button takes a later click in a row, however long it has been there" {
  control = each(Control.card, Control.tile, Control.offering)
  tab = open_as_it_appears(control)
  for count in ["2", "3", "9"] {
    wait(500ms)
    tab.fire_event(css(".choice button:last-child"), "click", detail: count)
  }

  expect saved_code(tab) == control.code
  tab.fire_event(css(".choice button:last-child"), "click", detail: "1")
  expect saved_code(tab).size == control.code.size + 1
}

test "a grab at the rope doesn't keep the bubble that rises under it" {
  tab = open_as_it_appears(:bubble)
  point_at(tab, :bubble)
  tab.pointer_down()
  wait(2s)
  tab.pointer_up()
  expect saved_code(tab) == "2-"
}

// The claim about who may choose would let the cards or the tiles do it on a timer.
test "a choice that's left alone is never made" {
  control = each(Control.card, Control.tile, Control.offering)
  tab = open_as_it_appears(control)
  tab.hide()
  wait(24h)
  expect saved_code(tab) == control.code
}

fn keep_tapping(tab: BrowserTab, spot: Spot, count: Int, gap: Duration) {
  tap_at(tab, spot)
  for _ in 1..count {
    wait(gap)
    tap_at(tab, spot)
  }
}

test "impatient taps on Let the gods rest don't choose the tile that comes under them" {
  (count, gap) = each((2, 500ms), (4, 300ms))
  tab = open_on_phone("4242-5wt6xdy4l1ra")
  spot = middle_of(tab, "Let the gods rest", right: 30.0)
  keep_tapping(tab, spot, count, gap)
  expect saved_code(tab) == "4242-5wt6xdy4l1ra"
  wait(1s)
  tap_at(tab, spot)
  expect saved_code(tab) == "4242-5wt6xdy4l1ray"
}

test "a quick tap on a tile that's far from the button chooses it" {
  tab = open_on_phone("4242-5wt6xdy4l1ra")
  tap_at(tab, middle_of(tab, "Let the gods rest", right: 30.0))
  wait(500ms)
  tab.tap("cattle")
  expect saved_code(tab) == "4242-5wt6xdy4l1ra5"
}

test "tapping away at Churn the sea keeps nothing" {
  tab = open_on_phone("4242-")
  spot = middle_of(tab, "Churn the sea")
  keep_tapping(tab, spot, 10, 500ms)
  expect saved_code(tab) == "4242-"
  wait(1s)
  tap_at(tab, spot)
  expect saved_code(tab) == "4242-9"
}

test "two taps on Something stirs below make no offering" {
  code = "4242-5bc6hgy8v1325231v8"
  tab = open_on_phone(code)
  spot = middle_of(tab, "Something stirs below", right: 30.0)
  keep_tapping(tab, spot, 2, 500ms)
  expect saved_code(tab) == code
  wait(1s)
  tap_at(tab, spot)
  expect saved_code(tab).size == code.size + 1
}
