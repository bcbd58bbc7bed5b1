import test_tabs { css, open_tab }

test "the page draws a sun" with test_tabs {
  tab = open_tab("/")
  expect tab.color_at(css(".stage canvas"), 610.0, 390.0).r == 255
}
