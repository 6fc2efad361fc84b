import test_tabs { css, open_tab }

with test_tabs

test "the page opens on the first crater" {
  tab = open_tab("/")
  expect tab.texts(css("h2")) == ["The First Notch"] and tab.is_visible(css("canvas"))
}
