import test_tabs { open_tab }
import ./support/acting { press_square }
import ./support/reading { button, described, drawn }
import ./support/squares { at }

with test_tabs

test "the arrow keys move between squares and stop at the edge, and Enter draws" {
  tab = open_tab("/")
  tab.focus(button(at(1, 13)))
  for key in ["right", "right", "up", "down", "enter"] { tab.press(key) }
  expect described(tab, at(2, 14)) == "Row 2, column 14: a tower"
}

test "keys pick up tools and undo, but not while the rules are open" {
  tab = open_tab("/")
  tab.press("v")
  tab.click("How to play")
  tab.press("p")
  tab.click("Back to the page")
  press_square(tab, at(1, 14))
  expect drawn(tab, "vine") == 11
  tab.press("ctrl+z")
  expect drawn(tab, "vine") == 10
}
