import test_tabs { css, open_tab }

with test_tabs

test "the rules give the words that each charter needs" {
  tab = open_tab("/")
  tab.click("How to play")
  expect tab.has_text(
    css(".rules"),
    "6 on page I, 7 on page II, 8 on page III, 7 on page IV, 6 on page V.",
  )
}

test "the rules explain the saucer" {
  tab = open_tab("/")
  tab.click("How to play")
  expect tab.has_text(css(".rules"), "Put the saucer on a bare square that she can walk to.")
}
