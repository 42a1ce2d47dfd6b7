import test_tabs { BrowserTab, css, open_tab, wait }
import ./chronicle { Chapter }
import ./tools
import ./support/acting { turn_page }
import ./support/measuring
import ./support/opening { open_page, open_still, open_touch_screen }
import ./support/reading { drag_tool, drawn, gold_shown, marked, remark, square, sworn, use_tool }
import ./support/storing { book_with, store_book, store_prints }

with test_tabs

const step_time = 420ms

// Squares here are (row, column), from 1, as the page names them.
type Place = (Int, Int)

fn place_of(number: Int) -> Place { (number / 14 + 1, number % 14 + 1) }

fn press(tab: BrowserTab, tool: Str, row: Int, column: Int) {
  use_tool(tab, tool, column - 1, row - 1)
}

fn prints(tab: BrowserTab) -> List<Place> { marked(tab, "print").map(place_of) }

// The one square, if any, that a screen reader hears this of.
fn square_with(tab: BrowserTab, thing: Str) -> Place? {
  target = css(".board [aria-label*='{thing}']")
  if tab.count(target) == 0 { return none }
  id = try tab.attribute(target, "id")
  place_of(try id.replace("square-", "").to_int())
}

fn cat_at(tab: BrowserTab) -> Place? { square_with(tab, "the cat") }

fn saucer_at(tab: BrowserTab) -> Place? {
  heard = square_with(tab, "a saucer of milk")
  expect tab.count(css("[data-saucer]")) == if heard is none { 0 } else { 1 }
  if heard is not none {
    expect tab.attribute(css("[data-saucer]"), "data-saucer")?.to_int().map(place_of) == heard
  }

  heard
}

// Gives the squares that she's seen on until she has gone. No print may change before she jumps.
fn watch(tab: BrowserTab) -> List<Place> {
  before = prints(tab)
  var seen = List<Place>()
  while cat_at(tab) is some(here) {
    expect tab.count(css(".cat")) == 1 and prints(tab) == before
    if seen.last() != here { seen.push(here) }
    wait(step_time)
  }

  wait(600ms)
  expect tab.count(css(".cat")) == 0 and saucer_at(tab) is none
  seen
}

test "the cat comes at once by the shortest way, and leaves one print where the saucer was" {
  set_time_limit(120s)
  tab = open_page(:war)
  press(tab, "Saucer", 13, 7)
  expect saucer_at(tab) == (13, 7) and tab.is_disabled("Call the cat")
  expect remark(tab) == "Row 13, column 7: a saucer of milk. Here comes the cat."
  expect watch(tab) is [(15, _), (14, _), (13, 7)]
  expect remark(tab)
    == "The cat drinks the milk, leaves a print at row 13, column 7, and jumps down."
  expect prints(tab) == [(13, 7)] and gold_shown(tab) == 0 and tab.is_disabled("Undo")

  // The pointer hasn't moved, but no sketch of a saucer covers the print.
  expect tab.count(css(".cursor")) == 0
  tab.reload()
  expect prints(tab) == [(13, 7)]
}

test "a saucer is put down by keys, and its print becomes an island like any other" {
  set_time_limit(120s)
  tab = open_page(:damp)
  tab.press("m")
  tab.focus(square(0, 0))
  for key in List.filled(8, "down") + ["right", "enter"] { tab.press(key) }
  expect watch(tab) is [(_, 1), (9, 2)]
  for (tool, leaves) in [("Island", 0), ("Tower", 2), ("Crown", 4)] {
    press(tab, tool, 9, 2)
    expect gold_shown(tab) == leaves
  }

  expect sworn(tab) == ["castle 4"]
}

test "a saucer leaves the steps to undo and redo as they were" {
  set_time_limit(120s)
  tab = open_page(:war)
  for column in [1, 2] { press(tab, "Vine", 1, column) }
  tab.click("Undo")
  press(tab, "Saucer", 1, 7)
  expect watch(tab) == [(1, 7)]
  for (button, vines) in [("Redo", 2), ("Undo", 1), ("Undo", 0)] {
    tab.click(button)
    expect drawn(tab, "vine") == vines and prints(tab) == [(1, 7)]
  }

  expect tab.is_disabled("Undo")
}

test "a new saucer replaces the old, and she walks on from where she stands, at the same pace" {
  set_time_limit(120s)
  tab = open_page(:war)
  press(tab, "Saucer", 13, 7)
  wait(step_time + 10ms)
  (row, column) = cat_at(tab) else panic("there's no cat")
  press(tab, "Saucer", 13, 9)
  expect row == 14 and saucer_at(tab) == (13, 9)
  wait(step_time - 20ms)
  expect cat_at(tab) == (row, column)
  seen = watch(tab)
  expect seen.size == 9 - column + 1 and seen.last() == (13, 9) and prints(tab) == [(13, 9)]
}

test "turning the page or reloading takes the cat and the saucer, and leaves no print" {
  set_time_limit(120s)
  tab = open_page(:war)
  press(tab, "Saucer", 13, 7)
  expect cat_at(tab) is some((15, _))
  if each(true, false) { turn_page(tab, :damp) } else { tab.reload() }
  for chapter in [Chapter.damp, :war] {
    expect tab.count(css(".cat")) == 0 and saucer_at(tab) is none
    wait(4s)
    expect prints(tab).is_empty()
    turn_page(tab, chapter)
    expect tab.count(css(".cat")) == 0 and saucer_at(tab) is none and prints(tab).is_empty()
  }
}

test "a saucer's print makes an old one the newest, or pushes out just the oldest" {
  set_time_limit(120s)
  tab = open_page(:war)
  store_prints(tab, :war, List.filled_by(16, i => if i == 15 { 28 } else { i }))
  before = prints(tab)
  expect before[..2] == [(1, 1), (1, 2)] and before[13..] == [(1, 14), (2, 1), (3, 1)]
  press(tab, "Saucer", 1, 1)
  expect watch(tab) == [(1, 1)] and prints(tab) == before[1..] + [(1, 1)]
  press(tab, "Saucer", 15, 7)
  expect watch(tab) == [(15, 7)] and prints(tab) == before[2..] + [(1, 1), (15, 7)]
}

test "a saucer is refused on a word, a picture or the initial, and the one that's down stays" {
  set_time_limit(120s)
  tab = open_page(:war)
  press(tab, "Saucer", 13, 7)
  (row, column) = each((4, 8), (14, 3), (2, 3))
  press(tab, "Saucer", row, column)
  expect remark(tab).starts_with("The saucer needs a bare square.")
  expect tab.texts(css(".tag")) == ["not bare"] and saucer_at(tab) == (13, 7)
  expect watch(tab).size == 3 and prints(tab) == [(13, 7)]
}

test "a saucer is refused where she's walled out, and she doesn't come" {
  set_time_limit(120s)
  tab = open_page(:war)
  for (row, column) in [(13, 7), (14, 6), (14, 8), (15, 7)] { press(tab, "Vine", row, column) }
  press(tab, "Saucer", 14, 7)
  expect remark(tab).starts_with("The cat has no way") and tab.texts(css(".tag")) == ["no way"]
  expect saucer_at(tab) is none and tab.count(css(".cat")) == 0
}

test "she goes round what's drawn in her way, and jumps down if no way is left" {
  set_time_limit(120s)
  tab = open_page(:war)
  press(tab, "Saucer", 1, 7)
  press(tab, "Saucer", 1, 10)
  is_shut = each(false, true)

  // There are words just below, so a vine in row 1 leaves only the long way round.
  press(tab, "Vine", 1, 9)
  if is_shut { press(tab, "Vine", 1, 11) }
  seen = watch(tab)
  if is_shut {
    expect seen == [(1, 7)] and prints(tab).is_empty()
    expect remark(tab) == "The cat finds her way blocked, and jumps down."
  } else {
    expect seen.size > 30 and seen.any(((row, _)) => row == 12) and prints(tab) == [(1, 10)]
  }
}

test "drawing on the saucer or on the cat ends her visit with no print" {
  set_time_limit(120s)
  tab = open_page(:war)
  press(tab, "Saucer", 13, 7)
  cat = cat_at(tab) else panic("there's no cat")
  ((row, column), said) = each(((13, 7), "finds the milk gone"), (cat, "leaps clear"))
  press(tab, "Vine", row, column)
  expect saucer_at(tab) is none
  wait(5s)
  expect tab.count(css(".cat")) == 0 and prints(tab).is_empty() and remark(tab).contains(said)
}

test "a saucer that's moved while she drinks gives no print" {
  set_time_limit(120s)
  tab = open_page(:war)
  press(tab, "Saucer", 1, 7)
  wait(each(1, 2) * step_time + 10ms)
  expect tab.count(css(".drinking")) == 1
  press(tab, "Saucer", 1, 9)
  expect watch(tab) == [(1, 7), (1, 8), (1, 9)] and prints(tab) == [(1, 9)]
}

test "a saucer turns her aside from a visit, and she leaves no more prints on her way" {
  set_time_limit(120s)
  tab = open_page(:war)
  tab.click("Call the cat")
  wait(each(3, 4) * step_time + 10ms)
  (here, before) = (cat_at(tab), prints(tab))
  press(tab, "Saucer", 15, 7)
  seen = watch(tab)
  expect seen.first() == here and seen.last() == (15, 7)
  expect before.size == 2 and prints(tab) == before + [(15, 7)]
}

test "she comes in anew for a saucer that's put down as she leaps" {
  set_time_limit(120s)
  tab = open_page(:war)
  press(tab, "Saucer", 1, 7)
  if each(true, false) { wait(3 * step_time + 10ms) } else { press(tab, "Vine", 1, 7) }
  expect tab.count(css(".cat.leaping")) == 1
  press(tab, "Saucer", 13, 7)
  expect watch(tab) is [(15, _), (14, _), (13, 7)] and prints(tab).last() == (13, 7)
}

test "neither a call nor her own hour takes her from the milk" {
  set_time_limit(120s)
  tab = open_page(:war)
  wait(14500ms)
  press(tab, "Saucer", 13, 7)
  tab.press("c")
  expect watch(tab).size == 3 and prints(tab) == [(13, 7)]
}

test "two tabs' saucers each give their print" {
  set_time_limit(120s)
  (tab, other) = (open_page(:war), open_tab("/"))
  press(tab, "Saucer", 13, 7)
  expect saucer_at(other) is none
  press(other, "Saucer", 1, 7)
  wait(3 * step_time + 10ms)
  expect prints(tab) == [(1, 7)] and saucer_at(tab) == (13, 7)
  wait(3s)
  for it in [tab, other] { expect prints(it) == [(1, 7), (13, 7)] }
}

test "the saucer goes when another tab draws on the page, even unheard and at the last sip" {
  set_time_limit(120s)
  tab = open_page(:war)
  press(tab, "Saucer", 1, 7)
  wait(2 * step_time + 10ms)
  var plots = Chapter.war.opening().plots
  plots[6].feature = :vine
  store_book(tab, book_with(:war, plots), is_heard: each(true, false))
  wait(3s)
  expect tab.count(css(".cat")) == 0 and saucer_at(tab) is none and prints(tab).is_empty()
  expect drawn(tab, "vine") == 1 and not remark(tab).contains("drinks")
}

test "a hint never offers the saucer, even when it's in hand" {
  set_time_limit(120s)
  tab = open_page(:war)
  tab.press("m")
  tab.press("h")
  expect tab.texts(css(".tools [aria-pressed=true]")) != ["Saucer"] and tab.count(css(".tag")) == 1
}

test "a drag leaves one saucer, where it ends, and is no step to undo" {
  set_time_limit(120s)
  tab = open_page(:war)
  tab.click("Saucer")
  tab.point_at(square(6, 12), 10.0, 10.0)
  tab.pointer_down()
  tab.point_at(square(9, 12), 10.0, 10.0)
  tab.pointer_up()
  expect saucer_at(tab) == (13, 10)
  wait(6s)
  expect prints(tab) == [(13, 10)] and tab.is_disabled("Undo")
}

test "the saucer and her paws are drawn in the square that was pressed" {
  set_time_limit(120s)
  tab = open_still(:war, Chapter.war.opening(), window_width: each(360, 1280))
  press(tab, "Saucer", 13, 7)
  expect measuring.squares_of(tab, ".leaf .saucer") == [174]
  wait(3 * step_time + 10ms)
  expect measuring.squares_of(tab, ".drinking .leg") == [174; 4]
}

test "all eight tools fit a phone, where a tap puts down the saucer" {
  set_time_limit(120s)
  tab = open_touch_screen(width: each(320, 390), height: 640)
  tools = tab.bounding_boxes(css(".tools button"))
  expect tools.size == 8 and not tab.overflows_horizontally(css("html"))
  for i, tool in tools {
    expect min(tool.width, tool.height) >= 44.0 and tool.y + tool.height <= 640.0
    expect not tab.overflows_horizontally(css(".tools button:nth-child({i + 1})"))
  }

  tab.tap("Saucer")
  tab.tap(square(6, 0))
  expect saucer_at(tab) == (1, 7) and tab.count(css(".cursor")) == 0
  expect watch(tab) == [(1, 7)] and prints(tab) == [(1, 7)]
}

test "a drag that ends on words leaves the saucer on the last square that took it" {
  set_time_limit(120s)
  tab = open_page(:war)
  drag_tool(tab, "Saucer", (6, 0), (6, 2))
  expect remark(tab)
    == "The saucer needs a bare square. The cat won't tread on pictures or writing. Row 1, column 7: a saucer of milk. Here comes the cat."
  expect watch(tab) == [(1, 7)] and prints(tab) == [(1, 7)]
}
