import test_tabs { css, open_tab, wait }

test "the first garden is painted" with test_tabs {
  tab = open_tab("/")
  wait(100ms)
  box = tab.bounding_box(css("canvas"))
  grass = tab.color_at(css("canvas"), box.width / 2.0, box.height / 2.0)
  expect grass.g > grass.r and grass.g > grass.b
}
