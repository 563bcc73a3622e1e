import test_tabs { css, open_tab, wait }

with test_tabs

test "at first there is a white sea under a dark sky" {
  tab = open_tab("/")
  wait(100ms)
  box = tab.bounding_box(css("canvas"))
  sky = tab.color_at(css("canvas"), 4.0, 4.0)
  sea = tab.color_at(css("canvas"), box.width / 2.0, box.height - 4.0)
  expect sky.r < 60 and sky.b < 100
  expect min(sea.r, sea.b) > 160
}
