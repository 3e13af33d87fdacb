import test_tabs { css, open_tab, wait }

test "the canvas is painted blue" with test_tabs {
  tab = open_tab("/")
  wait(100ms)
  color = tab.color_at(css("canvas"), 5.0, 5.0)
  expect (color.r, color.g, color.b) == (18, 64, 138)
}
