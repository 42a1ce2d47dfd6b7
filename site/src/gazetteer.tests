import test_tabs { css, open_tab }
import ./chronicle { Chapter }
import ./grid
import ./support/acting { press_square, use_tool }
import ./support/opening { open_page }
import ./support/squares { at }

with test_tabs

test "joined pictures are one place, whose name grows with it" {
  tab = open_tab("/")
  expect tab.texts(css(".gazetteer small"))
    == ["10 acres", "6 acres", "5 acres", "4 acres", "2 acres"]
  expect tab.is_visible("Watchtower of Blot")
  use_tool(tab, "Tower", at(4, 14))
  expect tab.texts(css(".gazetteer [data-names=tower]")) == ["Castle of Dawdle", "Castle of Blot"]
}

test "pictures that meet at a corner are separate places, and only seven are listed" {
  tab = open_tab("/")
  for square in [at(7, 13), at(8, 14), at(9, 13), at(10, 14)] { press_square(tab, square) }
  expect tab.count(css(".gazetteer li")) == 7 and tab.is_visible("and 2 lesser places")
}

test "two islands don't share a name" {
  tab = open_page(:damp)
  expect tab.texts(css(".gazetteer [data-names=island]")) == ["Isle of Blot", "Isle of Yawning"]
}

test "a page with no pictures has no places" {
  set_time_limit(120s)
  tab = open_page(:war)
  plots = Chapter.war.opening().plots
  doodles = grid.all_squares().filter(it => not plots[it].is_blank())
  for doodle in doodles { use_tool(tab, "Knife", doodle) }
  expect doodles.size == 15 and tab.count(css(".gazetteer li")) == 0
  expect tab.texts(css(".gazetteer p")) == ["Nothing but words. The abbot would be pleased."]
}
