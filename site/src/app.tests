import test_tabs { open_tab, role }

test "the page shows the first customer's picture" with test_tabs {
  tab = open_tab("/")
  expect tab.is_visible(role(:img, "A silhouette of The Big Flip"))
}
