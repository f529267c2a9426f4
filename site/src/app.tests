import test_tabs { css, open_tab, role }

test "the first customer is in the chair with her picture" with test_tabs {
  tab = open_tab("/")
  expect tab.texts(css("h2")) == ["The Big Flip"]
  expect tab.is_visible(role(:img, "Dot in the mirror, with a silhouette of The Big Flip"))
}
