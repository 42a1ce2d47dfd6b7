import random
import test_tabs { BrowserTab, css, open_tab, wait }
import ./plot { Plot }
import ./support/acting { press_square, scrape_page, turn_page, use_tool }
import ./support/choosing { one_of }
import ./support/opening { open_book, open_page, open_texts }
import ./support/reading { button, described, drawn, gold_shown, marked, remark }
import ./support/squares { any_square, at }
import ./support/storing { book_with, store_book, stored_book, tracks_with }

with test_tabs

test "each leaf keeps its own pictures, and the book reopens where it was left" {
  tab = open_tab("/")
  use_tool(tab, "Tower", at(8, 8))
  turn_page(tab, :war)
  expect drawn(tab, "tower") == 5 and tab.is_disabled("Undo")
  use_tool(tab, "Vine", at(1, 1))
  tab.reload()
  expect drawn(tab, "vine") == 1 and tab.count(css("[data-word='owls.']")) == 1
  turn_page(tab, :founding)
  expect drawn(tab, "tower") == 9 and gold_shown(tab) == 2
}

test "starting afresh can be undone, even if it's pressed twice" {
  tab = open_tab("/")
  use_tool(tab, "Tower", at(8, 8))
  for _ in 0..2 { scrape_page(tab) }
  expect drawn(tab, "tower") == 8
  tab.click("Undo")
  tab.reload()
  expect drawn(tab, "tower") == 9
}

test "turning the leaf ends the cat's visit, and her prints stay on their own leaf" {
  tab = open_tab("/")
  tab.click("Call the cat")
  wait(1.5s)
  turn_page(tab, :war)
  wait(3s)
  expect tab.count(css(".cat")) == 0 and drawn(tab, "print") == 0
  turn_page(tab, :founding)
  expect drawn(tab, "print") == 2 and tab.is_enabled("Call the cat")
}

test "two tabs build on each other's work, even while a cat crosses one" {
  (first, second) = (open_tab("/"), open_tab("/"))
  first.click("Call the cat")
  use_tool(first, "Tower", at(8, 8))
  use_tool(second, "Snail road", at(6, 2))
  wait(3s)
  for tab in [first, second] { expect gold_shown(tab) == 3 }
  expect first.is_disabled("Undo") and second.is_enabled("Undo")
}

test "a save that's damaged, or that would crowd out the words, is left out, and the scribe is told" {
  crowded = book_with(:founding, List.filled_by(210, i => Plot { is_island: i > 70 }))
  tab = open_texts(each(json.encode(crowded), "[blot"))
  expect drawn(tab, "word") == 63 and drawn(tab, "island") == 0 and drawn(tab, "tower") == 8
  expect remark(tab).contains("couldn't be opened")
}

test "every way of changing the pictures outlasts a reload" {
  set_time_limit(120s)
  (presses, towers) = each(
    ("Undo", 8),
    ("Undo,Redo", 9),
    ("Start afresh,Scrape it", 8),
    ("Start afresh,Scrape it,Undo,Redo", 8),
    ("Knife,{button(at(8, 8))},{button(at(3, 13))}", 7),
  )
  tab = open_tab("/")
  use_tool(tab, "Tower", at(8, 8))
  for target in presses.split(',') { tab.click(target) }
  expect drawn(tab, "tower") == towers
  tab.reload()
  expect drawn(tab, "tower") == towers
}

test "if a save fails, the scribe is told, and the work goes in with the next one" {
  set_time_limit(120s)
  tab = open_tab("/")
  tab.set_storage_full(true)
  use_tool(tab, "Tower", at(8, 8))
  expect tab.has_text(css("[role=alert]"), "couldn't be saved")
  use_tool(tab, "Tower", at(1, 1))
  turn_page(tab, :war)
  tab.set_storage_full(false)
  turn_page(tab, :founding)
  tab.reload()
  expect drawn(tab, "tower") == 10
}

test "once there's room again, a failed save is made good without another press" {
  set_time_limit(120s)
  tab = open_tab("/")
  tab.set_storage_full(true)
  use_tool(tab, "Tower", at(8, 8))
  wait(each(0s, 30s))
  tab.set_storage_full(false)
  wait(90s)
  tab.reload()
  expect drawn(tab, "tower") == 9
}

test "prints from one tab show in the other, whose own cat doesn't wipe them" {
  set_time_limit(120s)
  (first, second) = (open_tab("/"), open_tab("/"))
  use_tool(second, "Tower", at(1, 1))
  first.click("Call the cat")
  wait(1.5s)
  expect drawn(second, "print") == 2 and second.is_enabled("Undo")
  oldest =
    first.attribute(css(":nth-child(1 of [data-print])"), "data-print") else panic("no print")

  // Now both cats are walking, by different routes, and neither scares the other off.
  second.click("Call the cat")
  wait(1.5s)
  expect first.count(css(".cat:not(.leaping)")) == 1
    and second.count(css(".cat:not(.leaping)")) == 1
  prints = drawn(first, "print")
  second.reload()
  expect prints > 4 and drawn(second, "print") == prints and drawn(second, "print='{oldest}'") == 1
}

test "a tab that slept through another's save doesn't write over it" {
  set_time_limit(120s)
  (press, towers) = each((button(at(1, 1)), 11), ("Undo", 10), ("Redo", 10), ("Call the cat", 10))
  tab = tab_that_missed_a_save()
  tab.click(press)
  wait(1s)
  expect drawn(tab, "tower") == towers and drawn(tab, "pond") == 6
  prints = drawn(tab, "print")
  tab.reload()
  expect drawn(tab, "tower") == towers and drawn(tab, "pond") == 6 and drawn(tab, "print") == prints
}

test "if such a tab starts afresh, Undo brings back the other's work too" {
  set_time_limit(120s)
  tab = tab_that_missed_a_save()
  scrape_page(tab)
  expect drawn(tab, "pond") == 5
  tab.click("Undo")
  expect drawn(tab, "tower") == 10 and drawn(tab, "pond") == 6
}

// It shows nine towers, with a step to undo and one to redo. The save has ten, and a sixth pond.
fn tab_that_missed_a_save() -> BrowserTab {
  (tab, other) = (open_tab("/"), open_tab("/", browser: "other"))
  for column in [1, 2] {
    press_square(tab, at(8, column))
    press_square(other, at(9, column))
  }

  tab.click("Undo")
  use_tool(other, "Pond", at(9, 14))
  store_book(tab, stored_book(other), is_heard: false)
  tab
}

test "one stray press of “Start afresh” doesn't cost a kingdom" {
  tab = open_tab("/")
  use_tool(tab, "Tower", at(8, 8))
  tab.click("Start afresh")
  tab.press("escape")
  if each(true, false) { tab.reload() } else { turn_page(tab, :war) }
  turn_page(tab, :founding)
  expect drawn(tab, "tower") == 9
}

test "a stroke outlasts a print that's saved in another window at the same instant" {
  // Two browsers stand for two windows whose writes haven't reached each other yet.
  (tab, idle) = (open_tab("/"), open_tab("/", browser: "other"))
  use_tool(tab, "Tower", at(8, 8))
  idle.click("Call the cat")
  wait(500ms)
  for key in idle.stored_keys(:local) { tab.store(:local, key, idle.stored(:local, key)) }
  expect drawn(tab, "print") == 1 and drawn(tab, "tower") == 9
}

// A person can't press in two windows at once, so this is what keeps two saves of them apart.
test "the saved pictures are written only when the scribe draws or turns the leaf" {
  set_time_limit(120s)
  var rng = random.new(each(0..2))
  tab = open_tab("/")
  use_tool(tab, "Tower", at(8, 8))
  kept = tab.stored(:local, "kingdom") else panic("nothing was saved")
  expect kept.contains("tower")
  for _ in 0..15 {
    match rng.below(6) {
      0 => tab.reload()
      1 => tab.hover(button(any_square(edit rng)))
      2 => press_square(tab, at(2, 3))
      3 => tab.press(one_of(["h", "c", "k", "i"], edit rng))
      else => wait(16s)
    }

    expect tab.stored(:local, "kingdom") == kept
  }

  expect drawn(tab, "print") > 0
}

test "the prints of an older save are shown, and can become islands" {
  tab = open_book(Book { prints: tracks_with(:founding, [at(4, 13)]).prints })
  expect marked(tab, "print") == [at(4, 13)]
  use_tool(tab, "Island", at(4, 13))
  expect drawn(tab, "island") == 1 and gold_shown(tab) == 2
}

test "the cat adds to the prints of an older save, and to those that this tab hasn't heard of" {
  (key, is_heard) = each(("kingdom", true), ("tracks", false))
  tab = open_tab("/")

  // Both saves hold prints in this form, where 54 is the number of row 4, column 13.
  tab.store(:local, key, `{"prints":[["founding",[54]],["war",[1,2,3]]]}`, is_heard: is_heard)
  tab.click("Call the cat")
  wait(500ms)
  tab.reload()
  expect drawn(tab, "print") == 2 and marked(tab, "print").has(at(4, 13))
  turn_page(tab, :war)
  expect drawn(tab, "print") == 3
}

test "however crowded a save is, the greeting tells truly whether its pictures are back" {
  set_time_limit(120s)
  var rng = random.new(each(0..3)), saved = Book { bookmark: :war }
  for chapter in Chapter.all {
    share = one_of([0, 3, 10, 60], edit rng)
    saved.pictures[chapter] = List.filled_by(210, _ => Plot { is_island: rng.below(100) < share })
  }

  tab = open_book(saved)
  for chapter in [Chapter.war, :founding, :damp, :garden, :cat] {
    turn_page(tab, chapter)
    plots = saved.pictures.get(chapter) else panic("every leaf was saved")
    is_back = drawn(tab, "tower") == 0 and drawn(tab, "island") == plots.count(it => it.is_island)
    expect remark(tab).contains("as you left it") == is_back
    expect remark(tab).contains("couldn't be opened") != is_back
  }
}

test "the scribe is told when another tab draws on the open page" {
  first = open_page(:war)
  use_tool(open_tab("/"), "Vine", at(7, 2))
  expect gold_shown(first) == 1 and remark(first) == "This page was changed in another tab."
}

test "damaged prints cost no picture and bring no warning, and the next print is saved" {
  set_time_limit(120s)
  var plots = Chapter.war.opening().plots
  plots[at(7, 2)].feature = :vine
  tab = open_texts(json.encode(book_with(:war, plots)), tracks: "[blot")
  expect described(tab, at(7, 2)) == "Row 7, column 2: a vine, 1 leaf of gold"
  expect remark(tab) == "The ink has dried, and the kingdom is as you left it."
  expect gold_shown(tab) == 1 and tab.count(css(".unsaved")) == 0
  use_tool(tab, "Saucer", at(1, 7))
  wait(2s)
  tab.reload()
  expect marked(tab, "print") == [at(1, 7)]
}
