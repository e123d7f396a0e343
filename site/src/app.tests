import test_tabs { css, open_tab, wait }

test "the first screen shows the visitor in her red coat" with test_tabs {
  tab = open_tab("/")
  wait(100ms)
  color = tab.color_at(css("#park"), 640.0, 565.0)
  expect (color.r, color.g, color.b) == (0xd8, 0x38, 0x3a)
}
