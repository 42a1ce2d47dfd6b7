import test_tabs { css, open_tab }
import ./support/reading { button, gold_shown }
import ./support/squares { at }

with test_tabs

test "pointing at a square foretells the gold, and changes nothing" {
  tab = open_tab("/")
  tab.hover(button(at(8, 8)))
  expect tab.texts(css(".tag")) == ["+1 gold"]
  tab.hover(button(at(4, 11)))
  expect tab.texts(css(".tag")) == ["−1 gold"] and gold_shown(tab) == 1

  // The word “tower” would begin the next line.
  expect tab.count(css(".landing[data-names=tower][x='80'][y='165']")) == 1
  tab.hover(button(at(3, 3)))
  expect tab.texts(css(".tag")) == ["not here"]
  tab.hover("Hint")
  expect tab.count(css(".cursor")) == 0
}

test "the squares of the words that name the tool are tinted" {
  tab = open_tab("/")
  tab.click("Island")
  expect tab.count(css(".wash")) == 3
  expect tab.count(css(".wash[transform='translate(340 420)']")) == 1
  tab.click("Knife")
  expect tab.count(css(".wash")) == 0
}
