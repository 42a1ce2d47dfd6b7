// One book that's open in several tabs. undo.tests has what that does to the steps to undo.
import random
import test_tabs { BrowserTab, css, open_tab, wait }
import ./support/acting { press_square, scrape_page, use_tool }
import ./support/choosing { one_of }
import ./support/opening { open_page }
import ./support/reading { button, drawn, gold_shown, remark }
import ./support/squares { any_square, at }
import ./support/storing { store_book, stored_book }

with test_tabs

test "the scribe is told when another tab draws on the open page" {
  first = open_page(:war)
  use_tool(open_tab("/"), "Vine", at(7, 2))
  expect gold_shown(first) == 1 and remark(first) == "This page was changed in another tab."
}

test "two tabs build on each other's work, even while a cat crosses one" {
  (first, second) = (open_tab("/"), open_tab("/"))
  first.click("Call the cat")
  use_tool(first, "Tower", at(8, 8))
  use_tool(second, "Snail road", at(6, 2))
  wait(3s)
  for tab in [first, second] { expect gold_shown(tab) == 3 }
  expect first.is_disabled("Undo") and second.is_enabled("Undo")
}

test "prints from one tab show in the other, whose own cat doesn't wipe them" {
  set_time_limit(120s)
  (first, second) = (open_tab("/"), open_tab("/"))
  use_tool(second, "Tower", at(1, 1))
  first.click("Call the cat")
  wait(1.5s)
  expect drawn(second, "print") == 2 and second.is_enabled("Undo")
  oldest =
    first.attribute(css(":nth-child(1 of [data-print])"), "data-print") else panic("no print")

  // Now both cats are walking, by different routes, and neither scares the other off.
  second.click("Call the cat")
  wait(1.5s)
  expect first.count(css(".cat:not(.leaping)")) == 1
    and second.count(css(".cat:not(.leaping)")) == 1
  prints = drawn(first, "print")
  second.reload()
  expect prints > 4 and drawn(second, "print") == prints and drawn(second, "print='{oldest}'") == 1
}

// It shows nine towers, with a step to undo and one to redo. The save has ten, and a sixth pond.
fn tab_that_missed_a_save() -> BrowserTab {
  (tab, other) = (open_tab("/"), open_tab("/", browser: "other"))
  for column in [1, 2] {
    press_square(tab, at(8, column))
    press_square(other, at(9, column))
  }

  tab.click("Undo")
  use_tool(other, "Pond", at(9, 14))
  store_book(tab, stored_book(other), is_heard: false)
  tab
}

test "a tab that slept through another's save doesn't write over it" {
  set_time_limit(120s)
  (press, towers) = each((button(at(1, 1)), 11), ("Undo", 10), ("Redo", 10), ("Call the cat", 10))
  tab = tab_that_missed_a_save()
  tab.click(press)
  wait(1s)
  expect drawn(tab, "tower") == towers and drawn(tab, "pond") == 6
  prints = drawn(tab, "print")
  tab.reload()
  expect drawn(tab, "tower") == towers and drawn(tab, "pond") == 6 and drawn(tab, "print") == prints
}

test "if such a tab starts afresh, Undo brings back the other's work too" {
  set_time_limit(120s)
  tab = tab_that_missed_a_save()
  scrape_page(tab)
  expect drawn(tab, "pond") == 5
  tab.click("Undo")
  expect drawn(tab, "tower") == 10 and drawn(tab, "pond") == 6
}

test "a stroke outlasts a print that's saved in another window at the same instant" {
  // Two browsers stand for two windows whose writes haven't reached each other yet.
  (tab, idle) = (open_tab("/"), open_tab("/", browser: "other"))
  use_tool(tab, "Tower", at(8, 8))
  idle.click("Call the cat")
  wait(500ms)
  for key in idle.stored_keys(:local) { tab.store(:local, key, idle.stored(:local, key)) }
  expect drawn(tab, "print") == 1 and drawn(tab, "tower") == 9
}

// A person can't press in two windows at once, so this is what keeps two saves of them apart.
test "the saved pictures are written only when the scribe draws or turns the leaf" {
  set_time_limit(120s)
  var rng = random.new(each(0..2))
  tab = open_tab("/")
  use_tool(tab, "Tower", at(8, 8))
  kept = tab.stored(:local, "kingdom") else panic("nothing was saved")
  expect kept.contains("tower")
  for _ in 0..15 {
    match rng.below(6) {
      0 => tab.reload()
      1 => tab.hover(button(any_square(edit rng)))
      2 => press_square(tab, at(2, 3))
      3 => tab.press(one_of(["h", "c", "k", "i"], edit rng))
      else => wait(16s)
    }

    expect tab.stored(:local, "kingdom") == kept
  }

  expect drawn(tab, "print") > 0
}
