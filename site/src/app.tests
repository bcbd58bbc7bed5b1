import test_tabs { open_tab, role }

test "the page draws three suns" with test_tabs {
  tab = open_tab("/")
  expect tab.count(role(:img, "A hare on the sun, with 5 cutouts pinned")) == 3
}
