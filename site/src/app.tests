import test_tabs { css, open_tab }

test "a first visit starts a family" with test_tabs {
  expect open_tab("/").texts(css(".bench .name-tag")) == ["Mabel", "Factory"]
}
