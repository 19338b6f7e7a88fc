import test_tabs { css, open_tab }

test "the page draws a slice as a fan" with test_tabs {
  tab = open_tab("/")
  expect tab.color_at(css("canvas"), 320.0, 100.0).a == 255
  expect tab.color_at(css("canvas"), 20.0, 20.0).a == 0
}
