import test_tabs { BrowserTab, css, open_tab }
import ./reading { drawn, page, square, use_tool }

with test_tabs

fn move_to(tab: BrowserTab, x: Int, y: Int) { tab.point_at(square(x, y), 10.0, 10.0) }

test "a drag fills every square on its way, and is undone and redone as one" {
  set_time_limit(120s)
  tab = open_tab("/")
  expect tab.is_disabled("Undo") and tab.is_disabled("Redo")
  tab.click("Vine")
  move_to(tab, 13, 1)
  tab.pointer_down()
  move_to(tab, 13, 6)
  tab.pointer_up()
  move_to(tab, 13, 8)
  expect drawn(tab, "vine") == 16
  tab.click("Undo")
  expect drawn(tab, "vine") == 10 and tab.is_disabled("Undo")
  tab.click("Redo")
  expect drawn(tab, "vine") == 16
}

test "a drag that's let go off the leaf draws no more when the mouse comes back" {
  set_time_limit(120s)
  tab = open_tab("/")
  move_to(tab, 13, 1)
  tab.pointer_down()
  move_to(tab, 13, 2)
  tab.point_at(css(".total"), 5.0, 5.0)
  tab.pointer_up()
  move_to(tab, 13, 5)
  expect drawn(tab, "tower") == 10
}

test "a stroke that's refused or changes nothing isn't a step to undo" {
  tab = open_tab("/")
  use_tool(tab, "Vine", 2, 3)
  use_tool(tab, "Vine", 2, 3)
  use_tool(tab, "Vine", 2, 2)
  expect tab.texts(css(".total")) == ["0"]
  tab.click("Undo")
  expect tab.texts(css(".total")) == ["1"] and tab.is_disabled("Undo")
}

test "a knife that's dragged out and back scrapes each square just once" {
  set_time_limit(120s)
  tab = open_tab("/")
  tab.click(page("III"))
  tab.click("Knife")
  move_to(tab, 13, 1)
  tab.pointer_down()
  move_to(tab, 13, 2)
  move_to(tab, 13, 1)
  tab.pointer_up()
  expect tab.name_of(square(13, 1)) == "Row 2, column 14: an island"
}

test "a drag goes on though it strays just above the squares, until it's let go there" {
  set_time_limit(120s)
  tab = open_tab("/")
  tab.click(page("II"))
  tab.click("Snail road")
  roads = drawn(tab, "road")
  move_to(tab, 0, 0)
  tab.pointer_down()
  for x in 1..14 {
    tab.point_at(square(x, 0), 10.0, if 4 <= x <= 6 { -2.0 } else { 10.0 })
  }

  tab.pointer_up()
  expect drawn(tab, "road") == roads + 14
  tab.click("Undo")
  expect drawn(tab, "road") == roads and tab.is_disabled("Undo")

  move_to(tab, 0, 0)
  tab.pointer_down()
  move_to(tab, 3, 0)
  tab.point_at(square(3, 0), 10.0, -2.0)
  tab.pointer_up()
  move_to(tab, 13, 0)
  expect drawn(tab, "road") == roads + 4 and tab.name_of(square(3, 0)).ends_with("a road")
}
