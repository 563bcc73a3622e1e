import test_tabs { BrowserTab, css, wait }
import ../playing { color_at, go_on, open_myth, stir }
import ../samples { needs_met }

with test_tabs

const gold = "#f4bf45"
const ochre = "#dc8f2e"
const milk = "#fffaf0"

// With reduced motion, everything stands where it starts.
fn open_still(code: Str) -> BrowserTab {
  tab = open_myth(code)
  tab.set_reduced_motion(true)
  wait(1s)
  tab
}

// Sea 10 begins by offering the sun, trees and snow, and then bees, peaches and fish.
test "the sun is drawn if it was kept" { expect color_at(open_still("10-c"), 960.0, 90.0) == gold }

test "the sun isn't drawn if it sank" { expect color_at(open_still("10-q"), 960.0, 90.0) != gold }

test "the flock is foam until there are fish, and then it's fish" {
  expect color_at(open_still("10-q"), 704.0, 150.0) == milk
  tab = open_still("10-qb")
  expect color_at(tab, 722.0, 156.0) == ochre
  expect tab.name_of(css("canvas")) == "A world in a white sea, with trees, fish"
}

test "the land is green only if grass was kept" {
  expect color_at(open_still("10-qb6ir"), 600.0, 525.0) == "#a9ca70"
  expect color_at(open_still("10-qb6iy"), 600.0, 525.0) == "#f5e2b2"
}

test "each bubble holds the thing on the card below it" {
  tab = open_still("10-")
  tab.click("Churn the sea")
  wait(2s)
  expect color_at(tab, 395.0, 626.0) == gold       // The sun's forehead.
  expect color_at(tab, 600.0, 626.0) == "#3f8549"  // The tree's crown.
}

// In the order of the needs, they use the barley, the snow, the moon, the flowers, the sun and the
// fire.
test "the people are drawn with what they chose for each need" {
  tab = open_still("5-tkdic3s59qrltkdscl")
  expect color_at(tab, 205.0, 574.0) == "#aed3e6"  // The middle of the snowflake.
  expect color_at(tab, 968.0, 612.0) == milk       // The back of the moon's head.
  expect color_at(tab, 1129.0, 561.0) == gold      // The middle of the flower.
  expect color_at(tab, 580.0, 722.0) == gold       // The sun's chin.
  expect color_at(tab, 718.0, 683.0) == gold       // The heart of the fire.
}

test "the sun brings daylight, and the moon doesn't" {
  expect is_daylight(open_still("10-c"))
  expect not is_daylight(open_still("5-tkd"))
}

fn is_daylight(tab: BrowserTab) -> Bool { tab.color_at(css("canvas"), 4.0, 4.0).b > 120 }

// What shows at a point in or near a jealous thing's wave.
fn water_at(tab: BrowserTab, x: F64, y: F64) -> Str {
  match color_at(tab, x, y) {
    "#a4a6b8" => "grudge"
    "#f7d178" => "peace"
    "#c6dfe9" => "truce"
    "#e47d69" => "feud"
    "#343c78" => "shadow"
    else => ""
  }
}

// The waves below the cooks, the lovers and the traveler.
fn waters(tab: BrowserTab) -> List<Text> {
  [205.0, 1035.0, 770.0].map(x => Text(water_at(tab, x - 14.0, 738.0)))
}

test "a jealous thing is drawn once its verse is told, and then with its offering" {
  set_time_limit(2m)
  tab = open_still(needs_met)
  expect waters(tab) == ["", "", ""]
  stir(tab)
  wait(1s)
  expect waters(tab) == ["grudge", "", ""] and water_at(tab, 156.0, 779.0) == "shadow"
  expect tab.name_of(css("canvas"))
    .ends_with("bees. Beneath the waves, a grudge with the frog tigers")

  tab.click("sun")
  wait(2s)

  // The sun's forehead.
  expect waters(tab) == ["truce", "", ""] and color_at(tab, 257.0, 758.0) == gold
  go_on(tab)
  expect waters(tab) == ["truce", "grudge", ""]
}

test "a peace, a truce and a feud each have their own water, below their own people" {
  tab = open_still("{needs_met}6hb")
  expect waters(tab) == ["peace", "truce", "feud"]
  expect tab.name_of(css("canvas")).ends_with("a feud with the moth mushrooms")
  expect waters(open_still("16642-coqf7hgp0wiafqaihwpgo")) == ["feud", "peace", "feud"]
}

// These points are along the foot of all that the people use, and down the right of the mount.
fn edges_of_customs(tab: BrowserTab) -> List<Text> {
  List.filled_by(14, step => color_at(tab, 120.0 + 13.0 * F64(step), 684.0))
    + List.filled_by(14, step => color_at(tab, 910.0 + 13.0 * F64(step), 684.0))
    + List.filled_by(14, step => color_at(tab, 692.0 + 4.0 * F64(step), 703.0))
    + List.filled_by(8, step => color_at(tab, 642.0, 700.0 + 7.0 * F64(step)))
}

test "not even three feuds hide the customs" {
  set_time_limit(2m)
  before = edges_of_customs(open_still("8-ohejwmug0s53ohejwm"))
  expect edges_of_customs(open_still("8-ohejwmug0s53ohejwmsug")) == before
}
