import random
import test_tabs { BrowserTab, css, open_tab }
import ./support/acting { turn_page }
import ./support/opening { open_page }
import ./support/reading { drawn, gold_shown, square, use_tool }

with test_tabs

fn move_to(tab: BrowserTab, x: Int, y: Int) { tab.point_at(square(x, y), 10.0, 10.0) }

test "a drag fills every square on its way, and is undone and redone as one" {
  set_time_limit(120s)
  tab = open_tab("/")
  expect tab.is_disabled("Undo") and tab.is_disabled("Redo")
  tab.click("Vine")
  move_to(tab, 13, 1)
  tab.pointer_down()
  move_to(tab, 13, 6)
  tab.pointer_up()
  move_to(tab, 13, 8)
  expect drawn(tab, "vine") == 16
  tab.click("Undo")
  expect drawn(tab, "vine") == 10 and tab.is_disabled("Undo")
  tab.click("Redo")
  expect drawn(tab, "vine") == 16
}

test "a drag that's let go off the leaf draws no more when the mouse comes back" {
  set_time_limit(120s)
  tab = open_tab("/")
  move_to(tab, 13, 1)
  tab.pointer_down()
  move_to(tab, 13, 2)
  tab.point_at(css(".total"), 5.0, 5.0)
  tab.pointer_up()
  move_to(tab, 13, 5)
  expect drawn(tab, "tower") == 10
}

test "a stroke that's refused or changes nothing isn't a step to undo" {
  tab = open_tab("/")
  use_tool(tab, "Vine", 2, 3)
  use_tool(tab, "Vine", 2, 3)
  use_tool(tab, "Vine", 2, 2)
  expect gold_shown(tab) == 0
  tab.click("Undo")
  expect gold_shown(tab) == 1 and tab.is_disabled("Undo")
}

test "a knife that's dragged out and back scrapes each square just once" {
  set_time_limit(120s)
  tab = open_page(:damp)
  tab.click("Knife")
  move_to(tab, 13, 1)
  tab.pointer_down()
  move_to(tab, 13, 2)
  move_to(tab, 13, 1)
  tab.pointer_up()
  expect tab.name_of(square(13, 1)) == "Row 2, column 14: an island"
}

test "a drag goes on though it strays just above the squares, until it's let go there" {
  set_time_limit(120s)
  tab = open_page(:war)
  tab.click("Snail road")
  roads = drawn(tab, "road")
  move_to(tab, 0, 0)
  tab.pointer_down()
  for x in 1..14 {
    tab.point_at(square(x, 0), 10.0, if 4 <= x <= 6 { -2.0 } else { 10.0 })
  }

  tab.pointer_up()
  expect drawn(tab, "road") == roads + 14
  tab.click("Undo")
  expect drawn(tab, "road") == roads and tab.is_disabled("Undo")

  move_to(tab, 0, 0)
  tab.pointer_down()
  move_to(tab, 3, 0)
  tab.point_at(square(3, 0), 10.0, -2.0)
  tab.pointer_up()
  move_to(tab, 13, 0)
  expect drawn(tab, "road") == roads + 4 and tab.name_of(square(3, 0)).ends_with("a snail road")
}

// The squares of the page's edge, clockwise from the top left corner.
fn edge_square(step: Int) -> (Int, Int) {
  match step % 54 {
    along if along < 13 => (along, 0)
    along if along < 27 => (13, along - 13)
    along if along < 40 => (40 - along, 14)
    along => (0, 54 - along)
  }
}

// Points so many squares' widths beyond an edge square, and at a corner beyond both of its sides.
fn move_beyond(tab: BrowserTab, step: Int, distance: F64) {
  (x, y) = edge_square(step)
  side = tab.bounding_box(square(x, y)).width
  across = if x == 0 { -distance } else if x == 13 { 1.0 + distance } else { 0.5 }
  down = if y == 0 { -distance } else if y == 14 { 1.0 + distance } else { 0.5 }
  tab.point_at(square(x, y), across * side, down * side)
}

test "along any edge, a drag draws on the nearest squares until it's over half a square out or let go" {
  set_time_limit(120s)
  width = each(360, 1280)
  var rng = random.new(width)
  tab = open_tab("/")
  tab.resize(width, 800)
  turn_page(tab, :war)
  tab.click("Vine")

  // Four of these drags go round a corner.
  for first in [3, 11, 18, 25, 31, 38, 44, 52] {
    move_beyond(tab, first, -0.5)
    tab.pointer_down()
    var reached = List<(Int, Int)>(), has_ended = false
    for step in first..first + 5 {
      is_far = step > first + 1 and rng.below(5) == 0
      move_beyond(tab, step, if is_far { 0.56 } else { [-0.5, 0.05, 0.44][rng.below(3)] })
      has_ended = has_ended or is_far
      if not has_ended { reached.push(edge_square(step)) }
    }

    tab.pointer_up()
    move_beyond(tab, first + 6, -0.5)
    expect drawn(tab, "vine") == reached.size
    expect reached.all(((x, y)) => tab.name_of(square(x, y)).contains("a vine"))
    tab.press("ctrl+z")
    expect drawn(tab, "vine") == 0
  }
}

test "a press that slips just off its square draws once, but not if it goes further or begins outside" {
  set_time_limit(120s)
  (last_distance, vines) = each((0.4, 1), (-0.5, 1), (0.7, 0))
  tab = open_page(:war)
  tab.click("Vine")
  move_beyond(tab, 4, -0.5)
  tab.pointer_down()
  for distance in [0.1, last_distance] { move_beyond(tab, 4, distance) }
  tab.pointer_up()
  expect drawn(tab, "vine") == vines
  tab.press("ctrl+z")
  expect drawn(tab, "vine") == 0

  // The heading is just above the squares.
  heading = tab.bounding_box(css(".leaf h2"))
  tab.point_at(css(".leaf h2"), 10.0, heading.height - 1.0)
  tab.pointer_down()
  for x in [0, 1] { move_to(tab, x, 0) }
  tab.pointer_up()
  expect drawn(tab, "vine") == 0
}
