// Hauling the rope and picking a bubble. Presses that must choose nothing are in presses.tests.
import test_tabs { css, wait }
import ../playing { click_in_picture, go_on, hoard, offered, open_myth, point_in_picture }

with test_tabs

test "hauling the rope brings things up, and letting go over a bubble doesn't keep it" {
  tab = open_myth("2-")
  point_in_picture(tab, 600.0, 650.0)
  tab.pointer_down()
  for x in [300.0, 900.0] { point_in_picture(tab, x, 650.0) }
  expect offered(tab).is_empty()
  point_in_picture(tab, 600.0, 650.0)
  expect offered(tab).size == 3
  wait(1s)
  tab.pointer_up()
  expect offered(tab).size == 3 and hoard(tab).is_empty()
}

test "the gods finish a churning that's let go of early" {
  tab = open_myth("2-")
  tab.click(css("canvas"))
  expect tab.is_disabled("Churn the sea")
  wait(1500ms)
  expect offered(tab).size == 3
}

test "a touch that's interrupted churns nothing" {
  tab = open_myth("2-")
  tab.finger_down(css("canvas"), 300.0, 400.0)
  tab.finger_move(css("canvas"), 400.0, 400.0)
  tab.cancel_touch()
  wait(2s)
  expect tab.is_enabled("Churn the sea")
}

test "a click keeps the thing in that bubble, and a click between bubbles keeps nothing" {
  tab = open_myth("2-")
  go_on(tab)
  click_in_picture(tab, 702.0, 650.0)
  expect hoard(tab).is_empty()
  click_in_picture(tab, 805.0, 650.0)
  expect hoard(tab) == ["drums"]
}
