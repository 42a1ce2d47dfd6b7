import test_tabs { BrowserTab, css, open_tab }
import ./reading { drawn, page, square, use_tool }

with test_tabs

fn move_to(tab: BrowserTab, x: Int, y: Int) { tab.point_at(square(x, y), 10.0, 10.0) }

test "a drag fills every square on its way, and is undone and redone as one" {
  set_time_limit(120s)
  tab = open_tab("/")
  expect tab.is_disabled("Undo") and tab.is_disabled("Redo")
  tab.click("Vine")
  move_to(tab, 13, 1)
  tab.pointer_down()
  move_to(tab, 13, 6)
  tab.pointer_up()
  move_to(tab, 13, 8)
  expect drawn(tab, "vine") == 16
  tab.click("Undo")
  expect drawn(tab, "vine") == 10 and tab.is_disabled("Undo")
  tab.click("Redo")
  expect drawn(tab, "vine") == 16
}

test "a drag that's let go off the leaf draws no more when the mouse comes back" {
  set_time_limit(120s)
  tab = open_tab("/")
  move_to(tab, 13, 1)
  tab.pointer_down()
  move_to(tab, 13, 2)
  tab.point_at(css(".total"), 5.0, 5.0)
  tab.pointer_up()
  move_to(tab, 13, 5)
  expect drawn(tab, "tower") == 10
}

test "a stroke that's refused or changes nothing isn't a step to undo" {
  tab = open_tab("/")
  use_tool(tab, "Vine", 2, 3)
  use_tool(tab, "Vine", 2, 3)
  use_tool(tab, "Vine", 2, 2)
  expect tab.texts(css(".total")) == ["0"]
  tab.click("Undo")
  expect tab.texts(css(".total")) == ["1"] and tab.is_disabled("Undo")
}

test "a knife that's dragged out and back scrapes each square just once" {
  set_time_limit(120s)
  tab = open_tab("/")
  tab.click(page("III"))
  tab.click("Knife")
  move_to(tab, 13, 1)
  tab.pointer_down()
  move_to(tab, 13, 2)
  move_to(tab, 13, 1)
  tab.pointer_up()
  expect tab.name_of(square(13, 1)) == "Row 2, column 14: an island"
}
