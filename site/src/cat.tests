import test_tabs { BrowserTab, css, open_tab, wait }
import ./reading { drawn, position, remark }

with test_tabs

const under_cat = css(".board [aria-label$='the cat']")

test "the cat comes uncalled, crosses, and leaves prints" {
  set_time_limit(120s)
  tab = open_tab("/")
  wait(14s)
  expect tab.count(css(".cat")) == 0 and drawn(tab, "print") == 0
  wait(2s)
  expect tab.count(css(".cat")) == 1 and tab.is_disabled("Call the cat")
  wait(20s)
  expect tab.count(css(".cat")) == 0 and drawn(tab, "print") >= 7
  expect remark(tab).starts_with("The cat has been in the ink")
}

test "she's drawn only on squares that have no picture or word" {
  set_time_limit(120s)
  tab = open_tab("/")
  tab.click("Call the cat")
  for _ in 0..12 {
    (x, y) = position(tab, ".cat")
    (_, contents) = tab.name_of(reading.square(x / 40, y / 40)).cut_text(": ")
    expect contents == "the cat" or contents == "a paw print, the cat"
    wait(step_time)
  }
}

test "an island rises from the print that she's standing on, and she leaps clear" {
  tab = open_tab("/")
  tab.click("Island")
  tab.click("Call the cat")
  wait(step_time + 10ms)
  tab.click(under_cat)
  expect drawn(tab, "island") == 1 and tab.count(css(".cat.leaping")) == 1
  wait(2s)
  expect tab.count(css(".cat")) == 0 and remark(tab).starts_with("The cat leaps clear")
  tab.click("Undo")
  expect drawn(tab, "island") == 0 and drawn(tab, "print") == 1
}
