// Drags on the page. drag.tests tries their states without one, and touch.tests has fingers.
import random
import test_tabs { BrowserTab, css, open_tab }
import ./support/acting { drag_tool, hold_through, move_to, turn_page }
import ./support/choosing { one_of }
import ./support/opening { open_page }
import ./support/reading { button, described, drawn }
import ./support/squares { at, column_of, row_of }

with test_tabs

test "a drag fills every square on its way, and is undone and redone as one" {
  set_time_limit(120s)
  tab = open_tab("/")
  expect tab.is_disabled("Undo") and tab.is_disabled("Redo")
  drag_tool(tab, "Vine", [at(2, 14), at(7, 14)])
  move_to(tab, at(9, 14))
  expect drawn(tab, "vine") == 16
  tab.click("Undo")
  expect drawn(tab, "vine") == 10 and tab.is_disabled("Undo")
  tab.click("Redo")
  expect drawn(tab, "vine") == 16
}

test "a drag that's let go off the leaf draws no more when the mouse comes back" {
  set_time_limit(120s)
  tab = open_tab("/")
  hold_through(tab, [at(2, 14), at(3, 14)])
  tab.point_at(css(".total"), 5.0, 5.0)
  tab.pointer_up()
  move_to(tab, at(6, 14))
  expect drawn(tab, "tower") == 10
}

test "a knife that's dragged out and back scrapes each square just once" {
  set_time_limit(120s)
  tab = open_page(:damp)
  drag_tool(tab, "Knife", [at(2, 14), at(3, 14), at(2, 14)])
  expect described(tab, at(2, 14)) == "Row 2, column 14: an island"
}

test "a drag goes on though it strays just above the squares, until it's let go there" {
  set_time_limit(120s)
  tab = open_page(:war)
  tab.click("Snail road")
  roads = drawn(tab, "road")
  hold_through(tab, [at(1, 1)])
  for column in 2..=14 {
    tab.point_at(button(at(1, column)), 10.0, if 5 <= column <= 7 { -2.0 } else { 10.0 })
  }

  tab.pointer_up()
  expect drawn(tab, "road") == roads + 14
  tab.click("Undo")
  expect drawn(tab, "road") == roads and tab.is_disabled("Undo")

  hold_through(tab, [at(1, 1), at(1, 4)])
  tab.point_at(button(at(1, 4)), 10.0, -2.0)
  tab.pointer_up()
  move_to(tab, at(1, 14))
  expect drawn(tab, "road") == roads + 4 and described(tab, at(1, 4)).ends_with("a snail road")
}

// The squares of the page's edge, clockwise from the top left corner.
fn edge_square(step: Int) -> Square {
  match step % 54 {
    along if along < 13 => at(1, 1 + along)
    along if along < 27 => at(along - 12, 14)
    along if along < 40 => at(15, 41 - along)
    along => at(55 - along, 1)
  }
}

// Points so many squares' widths beyond an edge square, and at a corner beyond both of its sides.
fn move_beyond(tab: BrowserTab, step: Int, distance: F64) {
  square = edge_square(step)
  (row, column, side) = (row_of(square), column_of(square), tab.bounding_box(button(square)).width)
  across = if column == 1 { -distance } else if column == 14 { 1.0 + distance } else { 0.5 }
  down = if row == 1 { -distance } else if row == 15 { 1.0 + distance } else { 0.5 }
  tab.point_at(button(square), across * side, down * side)
}

test "along any edge, a drag draws on the nearest squares until it's over half a square out or let go" {
  set_time_limit(120s)
  width = each(360, 1280)
  var rng = random.new(width)
  tab = open_tab("/")
  tab.resize(width, 800)
  turn_page(tab, :war)
  tab.click("Vine")

  // Four of these drags go round a corner.
  for first in [3, 11, 18, 25, 31, 38, 44, 52] {
    move_beyond(tab, first, -0.5)
    tab.pointer_down()
    var reached = List<Square>(), has_ended = false
    for step in first..first + 5 {
      is_far = step > first + 1 and rng.below(5) == 0
      move_beyond(tab, step, if is_far { 0.56 } else { one_of([-0.5, 0.05, 0.44], edit rng) })
      has_ended = has_ended or is_far
      if not has_ended { reached.push(edge_square(step)) }
    }

    tab.pointer_up()
    move_beyond(tab, first + 6, -0.5)
    expect drawn(tab, "vine") == reached.size
    expect reached.all(square => described(tab, square).contains("a vine"))
    tab.press("ctrl+z")
    expect drawn(tab, "vine") == 0
  }
}

test "a press that slips just off its square draws once, but not if it goes further or begins outside" {
  set_time_limit(120s)
  (last_distance, vines) = each((0.4, 1), (-0.5, 1), (0.7, 0))
  tab = open_page(:war)
  tab.click("Vine")
  move_beyond(tab, 4, -0.5)
  tab.pointer_down()
  for distance in [0.1, last_distance] { move_beyond(tab, 4, distance) }
  tab.pointer_up()
  expect drawn(tab, "vine") == vines
  tab.press("ctrl+z")
  expect drawn(tab, "vine") == 0

  // The heading is just above the squares.
  heading = tab.bounding_box(css(".leaf h2"))
  tab.point_at(css(".leaf h2"), 10.0, heading.height - 1.0)
  tab.pointer_down()
  for column in [1, 2] { move_to(tab, at(1, column)) }
  tab.pointer_up()
  expect drawn(tab, "vine") == 0
}
