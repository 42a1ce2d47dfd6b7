import test_tabs { css, open_tab }
import ./support/acting { use_tool }
import ./support/reading { described, drawn, gold_shown, remark }
import ./support/squares { at }
import ./support/storing { store_prints }

with test_tabs

test "a tower beside “castle” is gilded, and a pond in its place isn't" {
  tab = open_tab("/")
  expect gold_shown(tab) == 1
  use_tool(tab, "Tower", at(8, 8))
  expect gold_shown(tab) == 2 and remark(tab) == "That earns 1 leaf of gold."
  expect tab.texts(css(".ledger .giving")) == ["tower 1", "castle 1"]
  expect tab.count(css("[data-gilded][transform='translate(300 300)']")) == 1
  expect tab.count(css("[data-word='castle,'] .underline")) == 1
  expect tab.texts(css(".goal")) == ["6 more to be named Doodler."]
  use_tool(tab, "Pond", at(8, 8))
  expect gold_shown(tab) == 1 and drawn(tab, "gilded") == 1
  expect tab.count(css(".underline")) == 1
}

test "pushing a word away takes its gold with it" {
  tab = open_tab("/")
  use_tool(tab, "Vine", at(4, 3))
  expect gold_shown(tab) == 0 and drawn(tab, "gilded") == 0
  expect remark(tab).ends_with("costs 1 leaf of gold.")
  use_tool(tab, "Tower", at(5, 2))
  expect described(tab, at(5, 2)) == "Row 5, column 2: a tower, 1 leaf of gold"
}

test "a loss is put down to a picture that's gone, or to a word that has moved, as the case is" {
  (tool, square, cause) = each(
    ("Knife", at(4, 13), "That takes away a gilded picture"),
    ("Pond", at(4, 13), "That takes away a gilded picture"),
    ("Vine", at(4, 3), "That parts a picture from its word"),
  )
  tab = open_tab("/")
  use_tool(tab, tool, square)
  expect remark(tab) == "{cause}, and costs 1 leaf of gold."
}

test "the knife can part a picture from its word too, by letting the word flow back" {
  tab = open_tab("/")
  use_tool(tab, "Knife", at(4, 13))
  use_tool(tab, "Vine", at(4, 3))
  use_tool(tab, "Tower", at(5, 2))
  use_tool(tab, "Knife", at(4, 3))
  expect remark(tab) == "That parts a picture from its word, and costs 1 leaf of gold."
}

test "the eighth leaf of gold earns a rank" {
  tab = open_tab("/")
  for square in [at(6, 2), at(6, 5)] { use_tool(tab, "Snail road", square) }
  use_tool(tab, "Tower", at(8, 8))
  use_tool(tab, "Snail road", at(9, 11))
  for column in [9, 10] { use_tool(tab, "Snail road", at(10, column)) }
  expect gold_shown(tab) == 7 and tab.texts(css(".rank")) == ["Idle scribe"]

  // By now, “lake” has been pushed to the end of its line.
  use_tool(tab, "Pond", at(10, 13))
  expect gold_shown(tab) == 8 and tab.texts(css(".rank")) == ["Doodler"]
  expect tab.is_visible("The abbot names you Doodler.")
}

test "an island raised under a gilded tower doubles its gold" {
  tab = open_tab("/")
  store_prints(tab, :founding, [at(4, 13)])
  tab.reload()
  use_tool(tab, "Island", at(4, 13))
  use_tool(tab, "Snail road", at(6, 2))
  expect tab.texts(css(".seal + text")) == ["2", "1"] and gold_shown(tab) == 3
  expect tab.texts(css(".ledger .giving")) == ["tower 2", "snails 1"]
  expect tab.attribute(css("progress"), "value") == "3"
  expect tab.attribute(css("progress"), "max") == "25"
}
