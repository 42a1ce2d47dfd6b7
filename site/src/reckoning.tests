import test_tabs { css, open_tab }
import ./support/reading { drawn, gold_shown, remark, square, use_tool }
import ./support/storing { store_prints }

with test_tabs

test "a tower beside “castle” is gilded, and a pond in its place isn't" {
  tab = open_tab("/")
  expect gold_shown(tab) == 1
  use_tool(tab, "Tower", 7, 7)
  expect gold_shown(tab) == 2 and remark(tab) == "That earns 1 leaf of gold."
  expect tab.texts(css(".ledger .giving")) == ["tower 1", "castle 1"]
  expect tab.count(css("[data-gilded][transform='translate(300 300)']")) == 1
  expect tab.count(css("[data-word='castle,'] .underline")) == 1
  expect tab.texts(css(".goal")) == ["6 more to be named Doodler."]
  use_tool(tab, "Pond", 7, 7)
  expect gold_shown(tab) == 1 and drawn(tab, "gilded") == 1
  expect tab.count(css(".underline")) == 1
}

test "pushing a word away takes its gold with it" {
  tab = open_tab("/")
  use_tool(tab, "Vine", 2, 3)
  expect gold_shown(tab) == 0 and drawn(tab, "gilded") == 0
  expect remark(tab).ends_with("costs 1 leaf of gold.")
  use_tool(tab, "Tower", 1, 4)
  expect tab.name_of(square(1, 4)) == "Row 5, column 2: a tower, 1 leaf of gold"
}

test "a loss is put down to a picture that's gone, or to a word that has moved, as the case is" {
  (tool, x, cause) = each(
    ("Knife", 12, "That takes away a gilded picture"),
    ("Pond", 12, "That takes away a gilded picture"),
    ("Vine", 2, "That parts a picture from its word"),
  )
  tab = open_tab("/")
  use_tool(tab, tool, x, 3)
  expect remark(tab) == "{cause}, and costs 1 leaf of gold."
}

test "the knife can part a picture from its word too, by letting the word flow back" {
  tab = open_tab("/")
  use_tool(tab, "Knife", 12, 3)
  use_tool(tab, "Vine", 2, 3)
  use_tool(tab, "Tower", 1, 4)
  use_tool(tab, "Knife", 2, 3)
  expect remark(tab) == "That parts a picture from its word, and costs 1 leaf of gold."
}

test "the eighth leaf of gold earns a rank" {
  tab = open_tab("/")
  for (x, y) in [(1, 5), (4, 5)] { use_tool(tab, "Snail road", x, y) }
  use_tool(tab, "Tower", 7, 7)
  use_tool(tab, "Snail road", 10, 8)
  for x in [8, 9] { use_tool(tab, "Snail road", x, 9) }
  expect gold_shown(tab) == 7 and tab.texts(css(".rank")) == ["Idle scribe"]

  // By now, “lake” has been pushed to the end of its line.
  use_tool(tab, "Pond", 12, 9)
  expect gold_shown(tab) == 8 and tab.texts(css(".rank")) == ["Doodler"]
  expect tab.is_visible("The abbot names you Doodler.")
}

test "an island raised under a gilded tower doubles its gold" {
  tab = open_tab("/")
  store_prints(tab, :founding, [54])
  tab.reload()
  use_tool(tab, "Island", 12, 3)
  use_tool(tab, "Snail road", 1, 5)
  expect tab.texts(css(".seal + text")) == ["2", "1"] and gold_shown(tab) == 3
  expect tab.texts(css(".ledger .giving")) == ["tower 2", "snails 1"]
  expect tab.attribute(css("progress"), "value") == "3"
  expect tab.attribute(css("progress"), "max") == "25"
}
