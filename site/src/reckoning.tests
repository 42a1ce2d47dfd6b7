import test_tabs { css, open_tab }
import ./support/acting { use_tool }
import ./support/reading { described, drawn, gold_shown, remark }
import ./support/squares { at }
import ./support/storing { store_prints }

with test_tabs

test "a tower beside “castle” is gilded, and a pond in its place isn't" {
  tab = open_tab("/")
  expect gold_shown(tab) == 1
  use_tool(tab, "Tower", at(8, 8))
  expect gold_shown(tab) == 2 and remark(tab) == "That earns 1 leaf of gold."
  expect tab.texts(css(".ledger .giving")) == ["tower 1", "castle 1"]
  expect tab.count(css("[data-gilded][transform='translate(300 300)']")) == 1
  expect tab.count(css("[data-word='castle,'] .underline")) == 1
  expect tab.texts(css(".goal")) == ["6 more to be named Doodler."]
  use_tool(tab, "Pond", at(8, 8))
  expect gold_shown(tab) == 1 and drawn(tab, "gilded") == 1
  expect tab.count(css(".underline")) == 1
}

test "pushing a word away takes its gold with it" {
  tab = open_tab("/")
  use_tool(tab, "Vine", at(4, 3))
  expect gold_shown(tab) == 0 and drawn(tab, "gilded") == 0
  expect remark(tab).ends_with("costs 1 leaf of gold.")
  use_tool(tab, "Tower", at(5, 2))
  expect described(tab, at(5, 2)) == "Row 5, column 2: a tower, 1 leaf of gold"
}

test "an island raised under a gilded tower doubles its gold" {
  tab = open_tab("/")
  store_prints(tab, :founding, [at(4, 13)])
  tab.reload()
  use_tool(tab, "Island", at(4, 13))
  use_tool(tab, "Snail road", at(6, 2))
  expect tab.texts(css(".seal + text")) == ["2", "1"] and gold_shown(tab) == 3
  expect tab.texts(css(".ledger .giving")) == ["tower 2", "snails 1"]
  expect tab.attribute(css("progress"), "value") == "3"
  expect tab.attribute(css("progress"), "max") == "25"
}
