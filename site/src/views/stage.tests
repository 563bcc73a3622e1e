import test_tabs { BrowserTab, css, wait }
import ../playing { color_at, open_myth }

with test_tabs

const gold = "#f4bf45"
const ochre = "#dc8f2e"
const milk = "#fffaf0"

// With reduced motion, everything stands where it starts.
fn open_still(code: Str) -> BrowserTab {
  tab = open_myth(code)
  tab.set_reduced_motion(true)
  wait(1s)
  tab
}

// Sea 10 begins by offering the sun, trees and snow, and then bees, peaches and fish.
test "the sun is drawn if it was kept" { expect color_at(open_still("10-c"), 960.0, 90.0) == gold }

test "the sun isn't drawn if it sank" { expect color_at(open_still("10-q"), 960.0, 90.0) != gold }

test "the flock is foam until there are fish, and then it's fish" {
  expect color_at(open_still("10-q"), 704.0, 150.0) == milk
  tab = open_still("10-qb")
  expect color_at(tab, 722.0, 156.0) == ochre
  expect tab.name_of(css("canvas")) == "A world in a white sea, with trees, fish"
}

test "the land is green only if grass was kept" {
  expect color_at(open_still("10-qb6ir"), 600.0, 525.0) == "#a9ca70"
  expect color_at(open_still("10-qb6iy"), 600.0, 525.0) == "#f5e2b2"
}

test "each bubble holds the thing on the card below it" {
  tab = open_still("10-")
  tab.click("Churn the sea")
  wait(2s)
  expect color_at(tab, 395.0, 626.0) == gold       // The sun's forehead.
  expect color_at(tab, 600.0, 626.0) == "#3f8549"  // The tree's crown.
}

// In the order of the needs, they use the barley, the snow, the moon, the flowers, the sun and the
// fire.
test "the people are drawn with what they chose for each need" {
  tab = open_still("5-tkdic3s59qrltkdscl")
  expect color_at(tab, 205.0, 574.0) == "#aed3e6"  // The middle of the snowflake.
  expect color_at(tab, 968.0, 612.0) == milk       // The back of the moon's head.
  expect color_at(tab, 1129.0, 561.0) == gold      // The middle of the flower.
  expect color_at(tab, 580.0, 722.0) == gold       // The sun's chin.
  expect color_at(tab, 718.0, 683.0) == gold       // The heart of the fire.
}

test "the sun brings daylight, and the moon doesn't" {
  expect is_daylight(open_still("10-c"))
  expect not is_daylight(open_still("5-tkd"))
}

fn is_daylight(tab: BrowserTab) -> Bool { tab.color_at(css("canvas"), 4.0, 4.0).b > 120 }
