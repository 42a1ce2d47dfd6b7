import json
import test_tabs { BrowserTab, css, open_tab, wait }
import ./book { Tracks }
import ./reading { drawn, gold_shown, marked, page, remark, square, sworn }

with test_tabs

const step_time = 420ms

// Squares here are (row, column), from 1, as the page names them.
type Place = (Int, Int)

fn place_of(number: Int) -> Place { (number / 14 + 1, number % 14 + 1) }

fn open_page(numeral: Str) -> BrowserTab {
  tab = open_tab("/")
  tab.click(page(numeral))
  tab
}

fn press(tab: BrowserTab, tool: Str, row: Int, column: Int) {
  reading.use_tool(tab, tool, column - 1, row - 1)
}

fn prints(tab: BrowserTab) -> List<Place> { marked(tab, "print").map(place_of) }

// The one square, if any, that a screen reader hears this of.
fn square_with(tab: BrowserTab, thing: Str) -> Place? {
  target = css(".board [aria-label*='{thing}']")
  if tab.count(target) == 0 { return none }
  id = try tab.attribute(target, "id")
  place_of(try id.replace("square-", "").to_int())
}

fn cat_at(tab: BrowserTab) -> Place? { square_with(tab, "the cat") }

fn saucer_at(tab: BrowserTab) -> Place? {
  heard = square_with(tab, "a saucer of milk")
  expect tab.count(css("[data-saucer]")) == if heard is none { 0 } else { 1 }
  if heard is not none {
    expect tab.attribute(css("[data-saucer]"), "data-saucer")?.to_int().map(place_of) == heard
  }

  heard
}

// Gives the squares that she's seen on until she has gone. No print may change before she jumps.
fn watch(tab: BrowserTab) -> List<Place> {
  before = prints(tab)
  var seen = List<Place>()
  while cat_at(tab) is some(here) {
    expect tab.count(css(".cat")) == 1 and prints(tab) == before
    if seen.last() != here { seen.push(here) }
    wait(step_time)
  }

  wait(600ms)
  expect tab.count(css(".cat")) == 0 and saucer_at(tab) is none
  seen
}

test "the cat comes at once by the shortest way, and leaves one print where the saucer was" {
  tab = open_page("II")
  press(tab, "Saucer", 13, 7)
  expect saucer_at(tab) == (13, 7) and tab.is_disabled("Call the cat")
  expect remark(tab) == "Row 13, column 7: a saucer of milk. Here comes the cat."
  expect watch(tab) is [(15, _), (14, _), (13, 7)]
  expect remark(tab)
    == "The cat drinks the milk, leaves a print at row 13, column 7, and jumps down."
  expect prints(tab) == [(13, 7)] and gold_shown(tab) == 0 and tab.is_disabled("Undo")

  // The pointer hasn't moved, but no sketch of a saucer covers the print.
  expect tab.count(css(".cursor")) == 0
  tab.reload()
  expect prints(tab) == [(13, 7)]
}

test "a saucer is put down by keys, and its print becomes an island like any other" {
  set_time_limit(120s)
  tab = open_page("III")
  tab.press("m")
  tab.focus(square(0, 0))
  for key in List.filled(8, "down") + ["right", "enter"] { tab.press(key) }
  expect watch(tab) is [(_, 1), (9, 2)]
  for (tool, leaves) in [("Island", 0), ("Tower", 2), ("Crown", 4)] {
    press(tab, tool, 9, 2)
    expect gold_shown(tab) == leaves
  }

  expect sworn(tab) == ["castle 4"]
}

test "a saucer leaves the steps to undo and redo as they were" {
  set_time_limit(120s)
  tab = open_page("II")
  for column in [1, 2] { press(tab, "Vine", 1, column) }
  tab.click("Undo")
  press(tab, "Saucer", 1, 7)
  expect watch(tab) == [(1, 7)]
  for (button, vines) in [("Redo", 2), ("Undo", 1), ("Undo", 0)] {
    tab.click(button)
    expect drawn(tab, "vine") == vines and prints(tab) == [(1, 7)]
  }

  expect tab.is_disabled("Undo")
}

test "a new saucer replaces the old, and she walks on from where she stands, at the same pace" {
  tab = open_page("II")
  press(tab, "Saucer", 13, 7)
  wait(step_time + 10ms)
  (row, column) = cat_at(tab) else panic("there's no cat")
  press(tab, "Saucer", 13, 9)
  expect row == 14 and saucer_at(tab) == (13, 9)
  wait(step_time - 20ms)
  expect cat_at(tab) == (row, column)
  seen = watch(tab)
  expect seen.size == 9 - column + 1 and seen.last() == (13, 9) and prints(tab) == [(13, 9)]
}

test "turning the page or reloading takes the cat and the saucer, and leaves no print" {
  set_time_limit(120s)
  tab = open_page("II")
  press(tab, "Saucer", 13, 7)
  expect cat_at(tab) is some((15, _))
  if each(true, false) { tab.click(page("III")) } else { tab.reload() }
  for numeral in ["III", "II"] {
    expect tab.count(css(".cat")) == 0 and saucer_at(tab) is none
    wait(4s)
    expect prints(tab).is_empty()
    tab.click(page(numeral))
    expect tab.count(css(".cat")) == 0 and saucer_at(tab) is none and prints(tab).is_empty()
  }
}

test "a saucer's print makes an old one the newest, or pushes out just the oldest" {
  set_time_limit(120s)
  tab = open_page("II")
  var tracks = Tracks {}
  tracks.prints[:war] = List.filled_by(16, i => if i == 15 { 28 } else { i })
  tab.store(:local, "tracks", json.encode(tracks))
  before = prints(tab)
  expect before[..2] == [(1, 1), (1, 2)] and before[13..] == [(1, 14), (2, 1), (3, 1)]
  press(tab, "Saucer", 1, 1)
  expect watch(tab) == [(1, 1)] and prints(tab) == before[1..] + [(1, 1)]
  press(tab, "Saucer", 15, 7)
  expect watch(tab) == [(15, 7)] and prints(tab) == before[2..] + [(1, 1), (15, 7)]
}
