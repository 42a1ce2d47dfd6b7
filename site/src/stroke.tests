import test_tabs { open_tab }
import ./reading { drag_tool, gold_shown, page, remark, use_tool }
import ./tools { Tool }

with test_tabs

test "a drag that loses gold is told as a loss, with its whole cost" {
  set_time_limit(120s)
  tab = open_tab("/")
  tab.click(page("II"))
  use_tool(tab, "Vine", 1, 6)
  use_tool(tab, "Tower", 1, 10)
  expect gold_shown(tab) == 2
  drag_tool(tab, "Pond", (4, 5), (5, 5))
  expect gold_shown(tab) == 1
  expect remark(tab) == "That parts a picture from its word, and costs 1 leaf of gold."
  tab.click("Undo")
  drag_tool(tab, "Knife", (1, 6), (1, 10))
  expect gold_shown(tab) == 0
  expect remark(tab) == "That takes away a gilded picture, and costs 2 leaves of gold."
}

test "a gain outlasts the rest of its drag, and a loss that's made good isn't told" {
  set_time_limit(120s)
  tab = open_tab("/")
  tab.click(page("II"))
  drag_tool(tab, "Vine", (1, 6), (1, 7))
  expect remark(tab) == "That earns 1 leaf of gold."
  drag_tool(tab, "Pond", (4, 5), (5, 5))
  expect gold_shown(tab) == 1 and remark(tab) == Tool.pond.advice
}

test "a refused square is told of beside the gold, wherever in the drag it comes" {
  set_time_limit(120s)
  (from, to) = each(((2, 2), (2, 3)), ((2, 3), (2, 2)))
  tab = open_tab("/")
  drag_tool(tab, "Vine", from, to)
  expect remark(tab)
    == "Not on the great initial. The abbot painted that himself. That parts a picture from its word, and costs 1 leaf of gold."
}
