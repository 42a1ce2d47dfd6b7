import test_tabs { BrowserTab, css, open_tab }
import ./support/acting { press_square, turn_page, use_tool }
import ./support/opening { open_page }
import ./support/reading { button, described, drawn, gold_shown, marked, remark, sworn }
import ./support/squares { at }
import ./support/storing { store_prints }

with test_tabs

fn gold_and_realm(tab: BrowserTab) -> (Int, Int) { (gold_shown(tab), drawn(tab, "realm")) }

test "a sworn word pays the crown, until it's pushed away" {
  tab = open_tab("/")
  expect gold_and_realm(tab) == (1, 0) and sworn(tab).is_empty()
  use_tool(tab, "Crown", at(3, 13))
  expect gold_shown(tab) == 2 and marked(tab, "realm") == [at(3, 13), at(4, 13)]
  expect tab.texts(css(".seal + text")) == ["1", "1"] and sworn(tab) == ["tower 2"]
  expect described(tab, at(3, 13))
    == "Row 3, column 13: a tower, crowned, in the realm, 1 leaf of gold"
  use_tool(tab, "Vine", at(4, 3))
  expect gold_shown(tab) == 0 and sworn(tab).is_empty() and marked(tab, "crown") == [at(3, 13)]
}

test "moving the crown moves the realm, for the loss that was foretold" {
  tab = open_tab("/")
  use_tool(tab, "Crown", at(3, 13))
  tab.hover(button(at(15, 1)))
  expect tab.texts(css(".tag")) == ["−1 gold"]
  press_square(tab, at(15, 1))
  expect marked(tab, "crown") == [at(15, 1)] and gold_and_realm(tab) == (1, 15)
  expect remark(tab) == "That lessens the tribute, and costs 1 leaf of gold."
  tab.click("Undo")
  expect gold_and_realm(tab) == (2, 2)
  tab.reload()
  expect gold_and_realm(tab) == (2, 2)
}

test "tribute comes by road and water, but not through a vine or across a corner" {
  set_time_limit(120s)
  tab = open_tab("/")
  use_tool(tab, "Crown", at(15, 1))
  for column in [11, 12] { use_tool(tab, "Snail road", at(15, column)) }
  for row in reverse 6..=15 { press_square(tab, at(row, 13)) }
  tab.hover(button(at(5, 13)))
  expect gold_shown(tab) == 1 and tab.texts(css(".tag")) == ["+1 gold"]
  press_square(tab, at(5, 13))
  expect gold_and_realm(tab) == (2, 30)
  use_tool(tab, "Vine", at(10, 13))
  expect gold_and_realm(tab) == (1, 23) and remark(tab).starts_with("That lessens the tribute")
  use_tool(tab, "Pond", at(10, 13))
  expect gold_and_realm(tab) == (2, 30)
  use_tool(tab, "Knife", at(15, 13))
  expect gold_and_realm(tab) == (1, 17)
}

test "a crown on an island is paid double, once by each word, however it's spelled" {
  set_time_limit(120s)
  tab = open_page(:damp)
  use_tool(tab, "Crown", at(2, 14))
  expect gold_shown(tab) == 0
  for row in [3, 4] { use_tool(tab, "Pond", at(row, 13)) }
  expect gold_shown(tab) == 3 and tab.texts(css(".seal + text")) == ["2", "1"]
  use_tool(tab, "Pond", at(3, 12))

  // The ledger begins with puddle, pond and pond.
  expect gold_shown(tab) == 4 and sworn(tab) == ["pond 4"]
  expect tab.count(css(".ledger li:nth-child(3) [aria-label=sworn]")) == 1
  use_tool(tab, "Knife", at(2, 14))
  expect described(tab, at(2, 14)).ends_with(": a tower on an island") and gold_shown(tab) == 2
  tab.click("Undo")
  use_tool(tab, "Vine", at(2, 14))
  expect drawn(tab, "crown") == 0 and gold_shown(tab) == 2
  tab.click("Undo")
  expect described(tab, at(2, 14)).contains("a tower on an island, crowned")
    and gold_shown(tab) == 4
}

test "an island that's raised beside the realm joins it" {
  tab = open_tab("/")
  store_prints(tab, :cat, [at(6, 2)])
  turn_page(tab, :cat)
  use_tool(tab, "Crown", at(2, 1))
  use_tool(tab, "Island", at(6, 2))
  expect sworn(tab) == ["island 2"] and gold_shown(tab) == 2
}
