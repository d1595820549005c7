import test_tabs { css, open_tab, wait }

with test_tabs

test "the page opens on a blue morning sky" {
  tab = open_tab("/")
  wait(100ms)
  sky = tab.color_at(css("canvas"), 20.0, 20.0)
  expect sky.a == 255 and sky.b > sky.g > sky.r
}
