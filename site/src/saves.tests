import json
import random
import test_tabs { css, open_tab, wait }
import ./plot { Plot }
import ./support/acting { turn_page, use_tool }
import ./support/choosing { one_of }
import ./support/opening { open_book, open_texts }
import ./support/reading { button, described, drawn, gold_shown, marked, remark }
import ./support/squares { at }
import ./support/storing { book_with, tracks_with }

with test_tabs

test "each leaf keeps its own pictures, and the book reopens where it was left" {
  tab = open_tab("/")
  use_tool(tab, "Tower", at(8, 8))
  turn_page(tab, :war)
  expect drawn(tab, "tower") == 5 and tab.is_disabled("Undo")
  use_tool(tab, "Vine", at(1, 1))
  tab.reload()
  expect drawn(tab, "vine") == 1 and tab.count(css("[data-word='owls.']")) == 1
  turn_page(tab, :founding)
  expect drawn(tab, "tower") == 9 and gold_shown(tab) == 2
}

test "a save that's damaged, or that would crowd out the words, is left out, and the scribe is told" {
  crowded = book_with(:founding, List.filled_by(210, i => Plot { is_island: i > 70 }))
  tab = open_texts(each(json.encode(crowded), "[blot"))
  expect drawn(tab, "word") == 63 and drawn(tab, "island") == 0 and drawn(tab, "tower") == 8
  expect remark(tab).contains("couldn't be opened")
}

test "every way of changing the pictures outlasts a reload" {
  set_time_limit(120s)
  (presses, towers) = each(
    ("Undo", 8),
    ("Undo,Redo", 9),
    ("Start afresh,Scrape it", 8),
    ("Start afresh,Scrape it,Undo,Redo", 8),
    ("Knife,{button(at(8, 8))},{button(at(3, 13))}", 7),
  )
  tab = open_tab("/")
  use_tool(tab, "Tower", at(8, 8))
  for target in presses.split(',') { tab.click(target) }
  expect drawn(tab, "tower") == towers
  tab.reload()
  expect drawn(tab, "tower") == towers
}

test "the prints of an older save are shown, and can become islands" {
  tab = open_book(Book { prints: tracks_with(:founding, [at(4, 13)]).prints })
  expect marked(tab, "print") == [at(4, 13)]
  use_tool(tab, "Island", at(4, 13))
  expect drawn(tab, "island") == 1 and gold_shown(tab) == 2
}

test "the cat adds to the prints of an older save, and to those that this tab hasn't heard of" {
  (key, is_heard) = each(("kingdom", true), ("tracks", false))
  tab = open_tab("/")

  // Both saves hold prints in this form, where 54 is the number of row 4, column 13.
  tab.store(:local, key, `{"prints":[["founding",[54]],["war",[1,2,3]]]}`, is_heard: is_heard)
  tab.click("Call the cat")
  wait(500ms)
  tab.reload()
  expect drawn(tab, "print") == 2 and marked(tab, "print").has(at(4, 13))
  turn_page(tab, :war)
  expect drawn(tab, "print") == 3
}

test "however crowded a save is, the greeting tells truly whether its pictures are back" {
  set_time_limit(120s)
  var rng = random.new(each(0..3)), saved = Book { bookmark: :war }
  for chapter in Chapter.all {
    share = one_of([0, 3, 10, 60], edit rng)
    saved.pictures[chapter] = List.filled_by(210, _ => Plot { is_island: rng.below(100) < share })
  }

  tab = open_book(saved)
  for chapter in [Chapter.war, :founding, :damp, :garden, :cat] {
    turn_page(tab, chapter)
    plots = saved.pictures.get(chapter) else panic("every leaf was saved")
    is_back = drawn(tab, "tower") == 0 and drawn(tab, "island") == plots.count(it => it.is_island)
    expect remark(tab).contains("as you left it") == is_back
    expect remark(tab).contains("couldn't be opened") != is_back
  }
}

test "damaged prints cost no picture and bring no warning, and the next print is saved" {
  set_time_limit(120s)
  var plots = Chapter.war.opening().plots
  plots[at(7, 2)].feature = :vine
  tab = open_texts(json.encode(book_with(:war, plots)), tracks: "[blot")
  expect described(tab, at(7, 2)) == "Row 7, column 2: a vine, 1 leaf of gold"
  expect remark(tab) == "The ink has dried, and the kingdom is as you left it."
  expect gold_shown(tab) == 1 and tab.count(css(".unsaved")) == 0
  use_tool(tab, "Saucer", at(1, 7))
  wait(2s)
  tab.reload()
  expect marked(tab, "print") == [at(1, 7)]
}

// The first leaf with one more vine, as it was saved before there were crowns.
fn older_save() -> Text {
  var plots = Chapter.founding.opening().plots
  plots[at(8, 11)].feature = :vine
  squares = plots.map(it => match it.feature {
    some(feature) => `{"feature":"` + feature.name + `","is_island":false}`
    none => `{"is_island":false}`
  })

  `{"bookmark":"founding","pictures":[["founding",[` + squares.join(",") + `]]],"prints":[]}`
}

test "an older book opens whole and uncrowned, and takes a crown from another tab" {
  set_time_limit(120s)
  tab = open_texts(older_save(), tracks: `{"prints":[["founding",[7,111]]]}`)
  expect ["vine", "tower", "pond", "road", "print", "crown"].map(it => drawn(tab, it))
    == [11, 8, 5, 4, 2, 0]
  expect gold_shown(tab) == 3 and remark(tab).contains("as you left it")
  use_tool(tab, "Pond", at(1, 14))
  use_tool(open_tab("/"), "Crown", at(3, 13))
  expect marked(tab, "crown") == [at(3, 13)] and gold_shown(tab) == 4 and tab.is_disabled("Undo")
}
