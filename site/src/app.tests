import test_tabs { css, open_tab }

test "handwriting can be read as text" with test_tabs {
  expect open_tab("/").texts(css("h1")) == ["The First Breath"]
}
