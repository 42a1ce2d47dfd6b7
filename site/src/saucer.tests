import test_tabs { css, open_tab, wait }
import ./chronicle { Chapter }
import ./grid { Square }
import ./support/acting { drag_tool, turn_page, use_tool }
import ./support/measuring
import ./support/opening { open_page, open_still }
import ./support/reading { button, drawn, gold_shown, remark, sworn }
import ./support/squares { at, column_of, row_of }
import ./support/storing { book_with, store_book, store_prints }
import ./support/watching { cat_at, prints, saucer_at, step_time, watch }

with test_tabs

// Any shortest way to row 13, column 7 comes straight or aslant from the foot of the page.
fn is_way_from_the_foot(seen: [Square]) -> Bool {
  seen.map(row_of) == [15, 14, 13] and seen.last() == at(13, 7)
}

test "the cat comes at once by the shortest way, and leaves one print where the saucer was" {
  set_time_limit(120s)
  tab = open_page(:war)
  use_tool(tab, "Saucer", at(13, 7))
  expect saucer_at(tab) == at(13, 7) and tab.is_disabled("Call the cat")
  expect remark(tab) == "Row 13, column 7: a saucer of milk. Here comes the cat."
  expect is_way_from_the_foot(watch(tab))
  expect remark(tab)
    == "The cat drinks the milk, leaves a print at row 13, column 7, and jumps down."
  expect prints(tab) == [at(13, 7)] and gold_shown(tab) == 0 and tab.is_disabled("Undo")

  // The pointer hasn't moved, but no sketch of a saucer covers the print.
  expect tab.count(css(".cursor")) == 0
  tab.reload()
  expect prints(tab) == [at(13, 7)]
}

test "a saucer is put down by keys, and its print becomes an island like any other" {
  set_time_limit(120s)
  tab = open_page(:damp)
  tab.press("m")
  tab.focus(button(at(1, 1)))
  for key in List.filled(8, "down") + ["right", "enter"] { tab.press(key) }
  expect watch(tab) is [entry, goal] and column_of(entry) == 1 and goal == at(9, 2)
  for (tool, leaves) in [("Island", 0), ("Tower", 2), ("Crown", 4)] {
    use_tool(tab, tool, at(9, 2))
    expect gold_shown(tab) == leaves
  }

  expect sworn(tab) == ["castle 4"]
}

test "a saucer leaves the steps to undo and redo as they were" {
  set_time_limit(120s)
  tab = open_page(:war)
  for column in [1, 2] { use_tool(tab, "Vine", at(1, column)) }
  tab.click("Undo")
  use_tool(tab, "Saucer", at(1, 7))
  expect watch(tab) == [at(1, 7)]
  for (button, vines) in [("Redo", 2), ("Undo", 1), ("Undo", 0)] {
    tab.click(button)
    expect drawn(tab, "vine") == vines and prints(tab) == [at(1, 7)]
  }

  expect tab.is_disabled("Undo")
}

test "a new saucer replaces the old, and she walks on from where she stands, at the same pace" {
  set_time_limit(120s)
  tab = open_page(:war)
  use_tool(tab, "Saucer", at(13, 7))
  wait(step_time + 10ms)
  here = cat_at(tab) else panic("there's no cat")
  use_tool(tab, "Saucer", at(13, 9))
  expect row_of(here) == 14 and saucer_at(tab) == at(13, 9)
  wait(step_time - 20ms)
  expect cat_at(tab) == here
  seen = watch(tab)
  expect seen.size == 9 - column_of(here) + 1
    and seen.last() == at(13, 9)
    and prints(tab) == [at(13, 9)]
}

test "turning the page or reloading takes the cat and the saucer, and leaves no print" {
  set_time_limit(120s)
  tab = open_page(:war)
  use_tool(tab, "Saucer", at(13, 7))
  expect cat_at(tab).map(row_of) == 15
  if each(true, false) { turn_page(tab, :damp) } else { tab.reload() }
  for chapter in [Chapter.damp, :war] {
    expect tab.count(css(".cat")) == 0 and saucer_at(tab) is none
    wait(4s)
    expect prints(tab).is_empty()
    turn_page(tab, chapter)
    expect tab.count(css(".cat")) == 0 and saucer_at(tab) is none and prints(tab).is_empty()
  }
}

test "a saucer's print makes an old one the newest, or pushes out just the oldest" {
  set_time_limit(120s)
  tab = open_page(:war)
  first_row = grid.all_squares().filter(it => row_of(it) == 1)
  store_prints(tab, :war, first_row + [at(2, 1), at(3, 1)])
  before = prints(tab)
  expect before[..2] == [at(1, 1), at(1, 2)] and before[13..] == [at(1, 14), at(2, 1), at(3, 1)]
  use_tool(tab, "Saucer", at(1, 1))
  expect watch(tab) == [at(1, 1)] and prints(tab) == before[1..] + [at(1, 1)]
  use_tool(tab, "Saucer", at(15, 7))
  expect watch(tab) == [at(15, 7)] and prints(tab) == before[2..] + [at(1, 1), at(15, 7)]
}

test "a saucer is refused on a word, a picture or the initial, and the one that's down stays" {
  set_time_limit(120s)
  tab = open_page(:war)
  use_tool(tab, "Saucer", at(13, 7))
  use_tool(tab, "Saucer", each(at(4, 8), at(14, 3), at(2, 3)))
  expect remark(tab).starts_with("The saucer needs a bare square.")
  expect tab.texts(css(".tag")) == ["not bare"] and saucer_at(tab) == at(13, 7)
  expect watch(tab).size == 3 and prints(tab) == [at(13, 7)]
}

test "a saucer is refused where she's walled out, and she doesn't come" {
  set_time_limit(120s)
  tab = open_page(:war)
  for square in [at(13, 7), at(14, 6), at(14, 8), at(15, 7)] { use_tool(tab, "Vine", square) }
  use_tool(tab, "Saucer", at(14, 7))
  expect remark(tab).starts_with("The cat has no way") and tab.texts(css(".tag")) == ["no way"]
  expect saucer_at(tab) is none and tab.count(css(".cat")) == 0
}

test "she goes round what's drawn in her way, and jumps down if no way is left" {
  set_time_limit(120s)
  tab = open_page(:war)
  use_tool(tab, "Saucer", at(1, 7))
  use_tool(tab, "Saucer", at(1, 10))
  is_shut = each(false, true)

  // There are words just below, so a vine in row 1 leaves only the long way round.
  use_tool(tab, "Vine", at(1, 9))
  if is_shut { use_tool(tab, "Vine", at(1, 11)) }
  seen = watch(tab)
  if is_shut {
    expect seen == [at(1, 7)] and prints(tab).is_empty()
    expect remark(tab) == "The cat finds her way blocked, and jumps down."
  } else {
    expect seen.size > 30 and seen.any(it => row_of(it) == 12) and prints(tab) == [at(1, 10)]
  }
}

test "drawing on the saucer or on the cat ends her visit with no print" {
  set_time_limit(120s)
  tab = open_page(:war)
  use_tool(tab, "Saucer", at(13, 7))
  cat = cat_at(tab) else panic("there's no cat")
  (square, said) = each((at(13, 7), "finds the milk gone"), (cat, "leaps clear"))
  use_tool(tab, "Vine", square)
  expect saucer_at(tab) is none
  wait(5s)
  expect tab.count(css(".cat")) == 0 and prints(tab).is_empty() and remark(tab).contains(said)
}

test "a saucer that's moved while she drinks gives no print" {
  set_time_limit(120s)
  tab = open_page(:war)
  use_tool(tab, "Saucer", at(1, 7))
  wait(each(1, 2) * step_time + 10ms)
  expect tab.count(css(".drinking")) == 1
  use_tool(tab, "Saucer", at(1, 9))
  expect watch(tab) == [at(1, 7), at(1, 8), at(1, 9)] and prints(tab) == [at(1, 9)]
}

test "a saucer turns her aside from a visit, and she leaves no more prints on her way" {
  set_time_limit(120s)
  tab = open_page(:war)
  tab.click("Call the cat")
  wait(each(3, 4) * step_time + 10ms)
  (here, before) = (cat_at(tab), prints(tab))
  use_tool(tab, "Saucer", at(15, 7))
  seen = watch(tab)
  expect seen.first() == here and seen.last() == at(15, 7)
  expect before.size == 2 and prints(tab) == before + [at(15, 7)]
}

test "she comes in anew for a saucer that's put down as she leaps" {
  set_time_limit(120s)
  tab = open_page(:war)
  use_tool(tab, "Saucer", at(1, 7))
  if each(true, false) { wait(3 * step_time + 10ms) } else { use_tool(tab, "Vine", at(1, 7)) }
  expect tab.count(css(".cat.leaping")) == 1
  use_tool(tab, "Saucer", at(13, 7))
  expect is_way_from_the_foot(watch(tab)) and prints(tab).last() == at(13, 7)
}

test "neither a call nor her own hour takes her from the milk" {
  set_time_limit(120s)
  tab = open_page(:war)
  wait(14500ms)
  use_tool(tab, "Saucer", at(13, 7))
  tab.press("c")
  expect watch(tab).size == 3 and prints(tab) == [at(13, 7)]
}

test "two tabs' saucers each give their print" {
  set_time_limit(120s)
  (tab, other) = (open_page(:war), open_tab("/"))
  use_tool(tab, "Saucer", at(13, 7))
  expect saucer_at(other) is none
  use_tool(other, "Saucer", at(1, 7))
  wait(3 * step_time + 10ms)
  expect prints(tab) == [at(1, 7)] and saucer_at(tab) == at(13, 7)
  wait(3s)
  for it in [tab, other] { expect prints(it) == [at(1, 7), at(13, 7)] }
}

test "the saucer goes when another tab draws on the page, even unheard and at the last sip" {
  set_time_limit(120s)
  tab = open_page(:war)
  use_tool(tab, "Saucer", at(1, 7))
  wait(2 * step_time + 10ms)
  var plots = Chapter.war.opening().plots
  plots[at(1, 7)].feature = :vine
  store_book(tab, book_with(:war, plots), is_heard: each(true, false))
  wait(3s)
  expect tab.count(css(".cat")) == 0 and saucer_at(tab) is none and prints(tab).is_empty()
  expect drawn(tab, "vine") == 1 and not remark(tab).contains("drinks")
}

test "a hint never offers the saucer, even when it's in hand" {
  set_time_limit(120s)
  tab = open_page(:war)
  tab.press("m")
  tab.press("h")
  expect tab.texts(css(".tools [aria-pressed=true]")) != ["Saucer"] and tab.count(css(".tag")) == 1
}

test "a drag leaves one saucer, where it ends, and is no step to undo" {
  set_time_limit(120s)
  tab = open_page(:war)
  drag_tool(tab, "Saucer", [at(13, 7), at(13, 10)])
  expect saucer_at(tab) == at(13, 10)
  wait(6s)
  expect prints(tab) == [at(13, 10)] and tab.is_disabled("Undo")
}

test "the saucer and her paws are drawn in the square that was pressed" {
  set_time_limit(120s)
  tab = open_still(:war, Chapter.war.opening(), window_width: each(360, 1280))
  use_tool(tab, "Saucer", at(13, 7))
  expect measuring.squares_of(tab, ".leaf .saucer") == [at(13, 7)]
  wait(3 * step_time + 10ms)
  expect measuring.squares_of(tab, ".drinking .leg") == [at(13, 7); 4]
}

test "a drag that ends on words leaves the saucer on the last square that took it" {
  set_time_limit(120s)
  tab = open_page(:war)
  drag_tool(tab, "Saucer", [at(1, 7), at(3, 7)])
  expect remark(tab)
    == "The saucer needs a bare square. The cat won't tread on pictures or writing. Row 1, column 7: a saucer of milk. Here comes the cat."
  expect watch(tab) == [at(1, 7)] and prints(tab) == [at(1, 7)]
}
