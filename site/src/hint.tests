import test_tabs { BrowserTab, css, open_tab }
import ./reading { drawn, remark, square }

with test_tabs

fn follow_hint(tab: BrowserTab) {
  tab.press("h")
  tab.press("enter")
}

test "Enter draws where the hint is, and not where the focus was" {
  tab = open_tab("/")
  tab.focus(square(12, 14))
  follow_hint(tab)
  expect tab.name_of(square(10, 7)) == "Row 8, column 11: a vine, 2 leaves of gold"
  expect tab.name_of(square(12, 14)) == "Row 15, column 13: blank"
  expect tab.texts(css(".total")) == ["3"]
  follow_hint(tab)
  expect tab.name_of(square(9, 6)).starts_with("Row 7, column 10: a vine")
  expect tab.texts(css(".total")) == ["5"]
}

test "the Hint button draws nothing, and the arrow keys go on from its square" {
  tab = open_tab("/")
  tab.press_in("Hint", "enter")
  expect drawn(tab, "vine") == 10 and tab.texts(css(".total")) == ["1"] and tab.is_disabled("Undo")
  expect tab.is_focused(square(10, 7))
  tab.press("right")
  expect tab.is_focused(square(11, 7))
}

test "when the hints run out, the focus stays where it was" {
  set_time_limit(120s)
  tab = open_tab("/")
  for _ in 0..15 { follow_hint(tab) }
  expect tab.texts(css(".total")) == ["18"] and tab.is_focused(square(8, 9))
  expect tab.name_of(square(8, 9)).starts_with("Row 10, column 9: a pond")
  for (target, key) in [(square(8, 9), "h"), (square(0, 0), "h"), ("Hint", "enter")] {
    tab.press_in(target, key)
    expect remark(tab).starts_with("No single stroke earns more.") and tab.is_focused(target)
  }
}
