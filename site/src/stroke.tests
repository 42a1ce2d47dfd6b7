import random
import test_tabs { BrowserTab, css, open_tab }
import ./chronicle { Chapter }
import ./folio { Refusal }
import ./grid { Side, Square }
import ./plot { Plot }
import ./tools { Tool }
import ./support/folios { chartered }
import ./support/model
import ./support/opening { open_chartered, open_page }
import ./support/reading { drag_tool, gold_shown, remark, square, use_tool }

with test_tabs

test "a drag that loses gold is told as a loss, with its whole cost" {
  set_time_limit(120s)
  tab = open_page(:war)
  use_tool(tab, "Vine", 1, 6)
  use_tool(tab, "Tower", 1, 10)
  expect gold_shown(tab) == 2
  drag_tool(tab, "Pond", (4, 5), (5, 5))
  expect gold_shown(tab) == 1
  expect remark(tab) == "That parts a picture from its word, and costs 1 leaf of gold."
  tab.click("Undo")
  drag_tool(tab, "Knife", (1, 6), (1, 10))
  expect gold_shown(tab) == 0
  expect remark(tab) == "That takes away a gilded picture, and costs 2 leaves of gold."
}

test "a gain outlasts the rest of its drag, and a loss that's made good isn't told" {
  set_time_limit(120s)
  tab = open_page(:war)
  drag_tool(tab, "Vine", (1, 6), (1, 7))
  expect remark(tab) == "That earns 1 leaf of gold."

  // The pond parts the upper vine from “roses”, but brings “briars” to the lower one.
  drag_tool(tab, "Pond", (4, 5), (5, 5))
  expect gold_shown(tab) == 2 and remark(tab) == "That earns 1 leaf of gold."
  tab.click("Undo")
  use_tool(tab, "Knife", 1, 7)
  tab.click("Pond")
  tab.point_at(square(4, 5), 10.0, 10.0)
  expect gold_shown(tab) == 1 and tab.texts(css(".tag")) == ["−1 gold"]
  drag_tool(tab, "Pond", (4, 5), (5, 5))
  expect gold_shown(tab) == 1 and remark(tab) == Tool.pond.advice
}

test "a refused square is told of beside the gold, wherever in the drag it comes" {
  set_time_limit(120s)
  (from, to) = each(((2, 2), (2, 3)), ((2, 3), (2, 2)))
  tab = open_tab("/")
  drag_tool(tab, "Vine", from, to)
  expect remark(tab)
    == "Not on the great initial. The abbot painted that himself. That parts a picture from its word, and costs 1 leaf of gold."
}

test "a press that changes nothing claims nothing, but a double click keeps its news" {
  set_time_limit(120s)
  tab = open_tab("/")
  tab.double_click(square(7, 7))
  expect remark(tab) == "That earns 1 leaf of gold."
  tab.click(square(12, 3))
  expect gold_shown(tab) == 2 and remark(tab) == Tool.tower.advice
}

// By the plain model.
fn gold_and_charter(chapter: Chapter, plots: [Plot]) -> (Int, Bool) {
  writing = model.write(chapter.opening().words, plots)
  realm = model.realm(plots)
  sworn = writing.count(it => model.is_sworn(it, plots, realm))
  (model.accounts(writing, plots).sum(it => it.sum()), sworn >= [6, 7, 8, 7, 6][Int(chapter)])
}

fn expect_true_news(tab: BrowserTab, before: (Int, Bool), now: (Int, Bool)) {
  (said, gain) = (remark(tab), now.0 - before.0)
  expect gold_shown(tab) == now.0
  expect said.contains("That earns ") == (gain > 0) and said.contains(", and costs ") == (gain < 0)
  expect gain == 0 or said.contains(" {gain.abs().with_noun("leaf", "leaves")} of gold.")
  expect said.contains("has won its charter") == (now.1 and not before.1)
  expect said.contains("has lost its charter") == (before.1 and not now.1)
}

test "at every square of any stroke, what's said compares the page with how it was before the stroke" {
  set_time_limit(120s)
  chapter = each(Chapter.all)
  var rng = random.new(Int(chapter)), plots: List<Plot> = chartered(chapter)
  tab = open_chartered([chapter])
  for stroke in 0..16 {
    // The same tool is often kept, so that the last stroke's news is still showing.
    tool = Tool.all[(Int(chapter) + stroke / 2) % 7]
    if stroke % 2 == 0 { tab.click(css(".tools button", text: tool.label)) }
    pictured = grid.all_squares().filter(it => not plots[it].is_blank())
    var trail: List<Square> = [pictured[rng.below(pictured.size)]]
    for _ in 0..=rng.below(5) {
      next = grid.neighbor(trail[trail.size - 1], Side.all[rng.below(4)]) else continue
      trail.push(next)
    }

    (start, before) = (copy plots, gold_and_charter(chapter, plots))
    var was_refused = false
    for i, here in trail {
      tab.point_at(square(here % 14, here / 14), 10.0, 10.0)
      if i == 0 { tab.pointer_down() }
      if not trail[..i].has(here) {
        after = model.press(chapter.opening().words, plots, [], here, tool)
        if after is some(drawn) { plots = drawn } else { was_refused = true }
      }

      if i == trail.size - 1 { tab.pointer_up() } else if i == 0 { continue }
      expect_true_news(tab, before, gold_and_charter(chapter, plots))
      if was_refused or plots != start {
        expect Refusal.all.any(it => remark(tab).contains(remarks.refusal(it))) == was_refused
      }
    }

    if plots != start and stroke % 2 == 1 and rng.below(4) > 0 {
      tab.press("ctrl+z")
      plots = start
    }
  }
}

test "the abbot names a rank only if the whole stroke has earned it" {
  set_time_limit(120s)
  tab = open_tab("/")
  for (x, y) in [(1, 5), (4, 5)] { use_tool(tab, "Snail road", x, y) }
  use_tool(tab, "Tower", 7, 7)
  for (x, y) in [(10, 8), (8, 9), (9, 9)] { use_tool(tab, "Snail road", x, y) }
  tab.click("Pond")
  tab.point_at(square(12, 9), 10.0, 10.0)
  tab.pointer_down()
  tab.point_at(square(13, 9), 10.0, 10.0)
  expect gold_shown(tab) == 8 and tab.is_visible("The abbot names you Doodler.")
  tab.point_at(square(11, 9), 10.0, 10.0)
  tab.pointer_up()
  expect gold_shown(tab) < 8 and tab.count(css(".toast")) == 0
}
