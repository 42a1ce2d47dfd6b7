import test_tabs { css, open_tab }
import ./support/acting { drag_tool, press_square, scrape_page, turn_page, use_tool }
import ./support/folios { chartered }
import ./support/measuring
import ./support/model
import ./support/opening { open_chartered, open_page, open_still }
import ./support/reading { drawn, gold_shown, page, remark, sworn }
import ./support/squares { at, column_of, row_of }
import ./support/storing { store_prints }

with test_tabs

test "every charter can be won without a new island, and none is held at first" {
  (chapter, needed, leaves) = each(
    (Chapter.founding, 6, 12),
    (Chapter.war, 7, 14),
    (Chapter.damp, 8, 18),
    (Chapter.garden, 7, 16),
    (Chapter.cat, 6, 12),
  )
  opening = chapter.opening()
  expect not is_held(chapter, opening)
  for i, drawn in chartered(chapter) { expect opening.plots[i].is_island or not drawn.is_island }
  tab = open_chartered([chapter])
  expect tab.texts(css(".charter p"))
    == ["{needed} of {needed} words sworn", "This page holds its charter."]
  expect gold_shown(tab) == leaves and sworn(tab).size == needed
}

test "progress toward the charter is shown beside the gold" {
  tab = open_tab("/")
  expect tab.texts(css(".charter p")) == ["0 of 6 words sworn", "Crown a tower to begin."]
  use_tool(tab, "Crown", at(3, 13))
  expect tab.texts(css(".charter p")) == ["1 of 6 words sworn", "5 more for the charter."]
  use_tool(tab, "Vine", at(4, 3))
  expect tab.is_visible("0 of 6 words sworn")
}

test "a road round the last leaf wins its charter" {
  set_time_limit(120s)
  tab = open_page(:cat)
  tab.click("Snail road")
  for square, drawn in Chapter.cat.opening().plots {
    if drawn.is_blank() and (column_of(square) is 1 | 14 or row_of(square) is 1 | 15) {
      press_square(tab, square)
    }
  }

  for square in [at(5, 2), at(5, 6), at(8, 2), at(8, 3)] { use_tool(tab, "Pond", square) }
  for square in [at(5, 13), at(8, 9)] { use_tool(tab, "Tower", square) }
  use_tool(tab, "Vine", at(9, 12))
  for square in [at(8, 4), at(9, 13), at(11, 2)] { use_tool(tab, "Snail road", square) }
  expect gold_shown(tab) == 6
  use_tool(tab, "Crown", at(2, 1))
  expect gold_shown(tab) == 12 and tab.is_visible("6 of 6 words sworn")
  expect sworn(tab) == ["lake 2", "tower 2", "road 2", "ivy 2", "pool 2", "snails 2"]
  expect remark(tab) == "That earns 6 leaves of gold. Page V has won its charter!"
  expect tab.name_of(page(:cat)) == "Page V Doodler with its charter"
  turn_page(tab, :founding)
  expect tab.name_of(page(:cat)) == "Page V Doodler with its charter"
  tab.reload()
  expect tab.name_of(page(:cat)) == "Page V Doodler with its charter"
  expect tab.name_of(page(:founding)) == "Page I Idle scribe with no charter"
  expect tab.count(css("[role=tab] .held")) == 1 and tab.count(css("[data-page=V] .held")) == 1
}

test "past its goal, progress gives the words that are sworn and then those that are needed" {
  set_time_limit(120s)
  tab = open_chartered([:cat])
  expect tab.texts(css(".charter b")) == ["6 of 6 words sworn"]
  use_tool(tab, "Vine", at(12, 8))
  for row in [13, 14] { use_tool(tab, "Snail road", at(row, 8)) }
  expect tab.texts(css(".charter p"))
    == ["7 words sworn (6 needed)", "This page holds its charter."]
  expect gold_shown(tab) == 14
}

test "the scribe is told when a charter is lost or won, and only then" {
  set_time_limit(120s)
  tab = open_chartered([:cat])
  use_tool(tab, "Knife", at(11, 2))
  expect remark(tab).ends_with("costs 2 leaves of gold. Page V has lost its charter.")
  tab.click("Undo")
  expect remark(tab) == "Undone. Page V has won its charter!"
  use_tool(tab, "Vine", at(2, 2))
  expect not remark(tab).contains("charter")
  scrape_page(tab)
  expect remark(tab).ends_with("Page V has lost its charter.")
}

test "news of a charter outlasts the rest of its drag, even where that's refused" {
  set_time_limit(120s)
  tab = open_chartered([:cat])
  for (tool, news) in [("Knife", "lost its charter."), ("Crown", "won its charter!")] {
    drag_tool(tab, tool, [at(2, 1), at(1, 1)])
    expect remark(tab).ends_with(news)
  }
}

test "four charters don't make a colophon, whichever is missing" {
  missing = each(Chapter.all)
  tab = open_chartered(Chapter.all.filter(chapter => chapter != missing))
  expect tab.count(css("[role=tab] .held")) == 4 and tab.count(css(".colophon")) == 0
}

test "the colophon follows all five charters and their gold, in this tab and another" {
  set_time_limit(120s)
  (tab, other) = (open_chartered(Chapter.all), open_tab("/"))
  expect tab.texts(css(".colophon b")) == ["72 leaves of gold"]
  turn_page(other, :cat)
  use_tool(other, "Knife", at(11, 2))
  expect gold_shown(other) == 10 and other.is_visible("5 of 6 words sworn")
  expect tab.name_of(page(:cat)) == "Page V Doodler with no charter"
  for it in [tab, other] { expect it.count(css(".colophon")) == 0 }
  other.click("Undo")
  expect tab.name_of(page(:cat)) == "Page V Doodler with its charter"
  expect tab.texts(css(".colophon b")) == ["72 leaves of gold"]

  // Play goes on. An island under the first leaf's crown doubles its six leaves of tribute.
  store_prints(tab, :founding, [at(1, 1)])
  use_tool(tab, "Island", at(1, 1))
  for it in [tab, other] { expect it.texts(css(".colophon b")) == ["78 leaves of gold"] }
  expect drawn(tab, "word") == 63
}

test "a seal has room for two digits, and the crown and the banners keep to their squares" {
  set_time_limit(120s)
  var folio = Chapter.damp.opening()
  folio.redraw(chartered(:damp))
  folio.add_print(at(1, 1))
  folio.draw(at(1, 1), :island)
  tab = open_still(:damp, folio, window_width: each(360, 1280))
  measuring.expect_realm(tab, folio.plots)
  writing = model.write(folio.words, folio.plots)
  measuring.expect_gold(tab, writing, folio.plots)
  expect tab.texts(css(".seal + text"))[0] == "16"
  expect measuring.areas(tab, ".seal")[0].holds(measuring.areas(tab, ".seal + text")[0])

  // Seals and words are painted last, so nothing of the realm's can cover one.
  expect tab.count(css("[data-realm] ~ [data-crown] ~ .word")) == writing.size
  expect tab.count(css("[data-realm] ~ [data-crown] ~ g .seal")) == tab.count(css(".seal"))
}
