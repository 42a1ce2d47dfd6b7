import test_tabs { css, open_tab }

with test_tabs

test "the first leaf has all of its words" {
  tab = open_tab("/")
  expect tab.count(css("[data-word]")) == 63
}
