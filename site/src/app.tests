import test_tabs { css, open_tab, wait }

with test_tabs

test "at first there is a white sea under a dark sky" {
  tab = open_tab("/")
  wait(100ms)
  box = tab.bounding_box(css("canvas"))
  sky = tab.color_at(css("canvas"), 4.0, 4.0)
  sea = tab.color_at(css("canvas"), box.width / 2.0, box.height - 4.0)
  expect sky.r < 60 and sky.b < 100
  expect min(sea.r, sea.b) > 160
}

test "churning brings up three things, and keeping one gives the story its name" {
  tab = open_tab("/")
  tab.set_frame_rate(4)
  expect tab.is_visible("Turn 1 of 12") and tab.count(css(".verse")) == 1
  tab.click("Churn the sea")
  expect tab.is_disabled("Churn the sea")
  wait(2s)
  expect tab.count(css(".offer")) == 3 and tab.count(css(".kept")) == 0
  tab.click(css(".offer:first-child"))
  wait(2s)
  expect tab.is_visible("Turn 2 of 12") and tab.count(css(".verse .kept")) == 1
}
