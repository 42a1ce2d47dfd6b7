import random
import test_tabs { BrowserTab, css, open_tab }
import ./chronicle { Chapter }
import ./folio { Refusal }
import ./grid { Side, Square }
import ./plot { Plot }
import ./tools { Tool }
import ./support/acting {
  drag_tool, move_to, pick_up, press_square, scrape_page, turn_page, use_tool,
}
import ./support/choosing { one_of, picture_tools }
import ./support/folios { chartered }
import ./support/model
import ./support/opening { open_chartered, open_page }
import ./support/reading { button, gold_shown, remark }
import ./support/squares { at }

with test_tabs

test "the page greets the scribe, and tells of Undo, Redo and starting afresh" {
  set_time_limit(120s)
  tab = open_tab("/")
  expect remark(tab)
    == "The tower beside “tower” has earned gold. Draw another just after “castle”."
  turn_page(tab, :war)
  expect remark(tab)
    == "A fresh page. Each colored word gilds the pictures of it that stand beside it."
  use_tool(tab, "Vine", at(7, 2))
  expect gold_shown(tab) == 1
  tab.click("Undo")
  expect remark(tab) == "Undone." and gold_shown(tab) == 0
  tab.click("Redo")
  expect remark(tab) == "Redone." and gold_shown(tab) == 1
  scrape_page(tab)
  expect remark(tab) == "Scraped back to the first doodles. To get your work back, undo it now."
  expect gold_shown(tab) == 0
}

test "a loss is put down to a picture that's gone, or to a word that has moved, as the case is" {
  (tool, square, cause) = each(
    ("Knife", at(4, 13), "That takes away a gilded picture"),
    ("Pond", at(4, 13), "That takes away a gilded picture"),
    ("Vine", at(4, 3), "That parts a picture from its word"),
  )
  tab = open_tab("/")
  use_tool(tab, tool, square)
  expect remark(tab) == "{cause}, and costs 1 leaf of gold."
}

test "the knife can part a picture from its word too, by letting the word flow back" {
  tab = open_tab("/")
  use_tool(tab, "Knife", at(4, 13))
  use_tool(tab, "Vine", at(4, 3))
  use_tool(tab, "Tower", at(5, 2))
  use_tool(tab, "Knife", at(4, 3))
  expect remark(tab) == "That parts a picture from its word, and costs 1 leaf of gold."
}

test "a drag that loses gold is told as a loss, with its whole cost" {
  set_time_limit(120s)
  tab = open_page(:war)
  use_tool(tab, "Vine", at(7, 2))
  use_tool(tab, "Tower", at(11, 2))
  expect gold_shown(tab) == 2
  drag_tool(tab, "Pond", [at(6, 5), at(6, 6)])
  expect gold_shown(tab) == 1
  expect remark(tab) == "That parts a picture from its word, and costs 1 leaf of gold."
  tab.click("Undo")
  drag_tool(tab, "Knife", [at(7, 2), at(11, 2)])
  expect gold_shown(tab) == 0
  expect remark(tab) == "That takes away a gilded picture, and costs 2 leaves of gold."
}

test "a gain outlasts the rest of its drag, and a loss that's made good isn't told" {
  set_time_limit(120s)
  tab = open_page(:war)
  drag_tool(tab, "Vine", [at(7, 2), at(8, 2)])
  expect remark(tab) == "That earns 1 leaf of gold."

  // The pond parts the upper vine from “roses”, but brings “briars” to the lower one.
  drag_tool(tab, "Pond", [at(6, 5), at(6, 6)])
  expect gold_shown(tab) == 2 and remark(tab) == "That earns 1 leaf of gold."
  tab.click("Undo")
  use_tool(tab, "Knife", at(8, 2))
  tab.click("Pond")
  move_to(tab, at(6, 5))
  expect gold_shown(tab) == 1 and tab.texts(css(".tag")) == ["−1 gold"]
  drag_tool(tab, "Pond", [at(6, 5), at(6, 6)])
  expect gold_shown(tab) == 1 and remark(tab) == Tool.pond.advice
}

test "a refused square is told of beside the gold, wherever in the drag it comes" {
  set_time_limit(120s)
  (from, to) = each((at(3, 3), at(4, 3)), (at(4, 3), at(3, 3)))
  tab = open_tab("/")
  drag_tool(tab, "Vine", [from, to])
  expect remark(tab)
    == "Not on the great initial. The abbot painted that himself. That parts a picture from its word, and costs 1 leaf of gold."
}

test "a press that changes nothing claims nothing, but a double click keeps its news" {
  set_time_limit(120s)
  tab = open_tab("/")
  tab.double_click(button(at(8, 8)))
  expect remark(tab) == "That earns 1 leaf of gold."
  press_square(tab, at(4, 13))
  expect gold_shown(tab) == 2 and remark(tab) == Tool.tower.advice
}

// By the plain model.
fn gold_and_charter(chapter: Chapter, plots: [Plot]) -> (Int, Bool) {
  writing = model.write(chapter.opening().words, plots)
  realm = model.realm(plots)
  sworn = writing.count(it => model.is_sworn(it, plots, realm))
  (model.accounts(writing, plots).sum(it => it.sum()), sworn >= [6, 7, 8, 7, 6][Int(chapter)])
}

fn expect_true_news(tab: BrowserTab, before: (Int, Bool), now: (Int, Bool)) {
  (said, gain) = (remark(tab), now.0 - before.0)
  expect gold_shown(tab) == now.0
  expect said.contains("That earns ") == (gain > 0) and said.contains(", and costs ") == (gain < 0)
  expect gain == 0 or said.contains(" {gain.abs().with_noun("leaf", "leaves")} of gold.")
  expect said.contains("has won its charter") == (now.1 and not before.1)
  expect said.contains("has lost its charter") == (before.1 and not now.1)
}

test "at every square of any stroke, what's said compares the page with how it was before the stroke" {
  set_time_limit(120s)
  chapter = each(Chapter.all)
  var rng = random.new(Int(chapter)), plots: List<Plot> = chartered(chapter)
  tab = open_chartered([chapter])
  tools = picture_tools()
  for stroke in 0..2 * (tools.size + 1) {
    // The same tool is often kept, so that the last stroke's news is still showing.
    tool = tools[(Int(chapter) + stroke / 2) % tools.size]
    if stroke % 2 == 0 { pick_up(tab, tool.label) }
    pictured = grid.all_squares().filter(it => not plots[it].is_blank())
    var trail: List<Square> = [one_of(pictured, edit rng)]
    for _ in 0..=rng.below(5) {
      next = grid.neighbor(trail[trail.size - 1], one_of(Side.all, edit rng)) else continue
      trail.push(next)
    }

    (start, before) = (copy plots, gold_and_charter(chapter, plots))
    var was_refused = false
    for i, here in trail {
      move_to(tab, here)
      if i == 0 { tab.pointer_down() }
      if not trail[..i].has(here) {
        after = model.press(chapter.opening().words, plots, [], here, tool)
        if after is some(drawn) { plots = drawn } else { was_refused = true }
      }

      if i == trail.size - 1 { tab.pointer_up() } else if i == 0 { continue }
      expect_true_news(tab, before, gold_and_charter(chapter, plots))
      if was_refused or plots != start {
        expect Refusal.all.any(it => remark(tab).contains(remarks.refusal(it))) == was_refused
      }
    }

    if plots != start and stroke % 2 == 1 and rng.below(4) > 0 {
      tab.press("ctrl+z")
      plots = start
    }
  }
}
