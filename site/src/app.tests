import test_tabs { css, open_tab, wait }

test "the page opens on a balloon against the sky" with test_tabs {
  tab = open_tab("/")
  wait(100ms)
  sky = tab.color_at(css("#stage"), 5.0, 5.0)
  expect sky.b > 200 and sky.r < 120
}
