import test_tabs { css, open_tab }
import ./chronicle { Chapter }
import ./support/acting { press_square, scrape_page, use_tool }
import ./support/opening { open_book }
import ./support/reading { described, drawn, marked, remark }
import ./support/squares { at }
import ./support/storing { book_with, store_prints }

with test_tabs

test "the crown is refused on a vine, a blank, a word and the initial" {
  tab = open_tab("/")
  tab.press("r")
  for square in [at(1, 2), at(1, 14), at(2, 6), at(2, 3)] {
    press_square(tab, square)
    expect remark(tab) == "Only a tower can wear the crown."
      and tab.texts(css(".tag")) == ["no tower"]
    expect drawn(tab, "crown") == 0 and tab.is_disabled("Undo")
  }
}

test "the crown leaves a castle's stonework as it was" {
  tab = open_tab("/")
  use_tool(tab, "Crown", at(14, 2))
  expect described(tab, at(14, 2)).starts_with("Row 14, column 2: a tower, crowned")
  expect [".roof", ".door", ".wall"].map(part => tab.count(css(".pictures {part}"))) == [4, 4, 6]
}

test "the one crown is moved, undone, redone, saved and scraped as a picture is" {
  set_time_limit(120s)
  tab = open_tab("/")
  use_tool(tab, "Crown", at(3, 13))
  for _ in 0..2 { press_square(tab, at(15, 1)) }
  expect marked(tab, "crown") == [at(15, 1)]
  for (press, seat) in [("Undo", at(3, 13)), ("Redo", at(15, 1)), ("Undo", at(3, 13))] {
    tab.click(press)
    expect marked(tab, "crown") == [seat]
  }

  tab.reload()
  expect marked(tab, "crown") == [at(3, 13)]
  scrape_page(tab)
  expect drawn(tab, "crown") == 0
  tab.click("Undo")
  expect marked(tab, "crown") == [at(3, 13)]
}

test "the crown outlasts an island or a second tower in its square, and nothing else" {
  set_time_limit(120s)
  (tool, crowns, towers) = each(
    ("Island", 1, 8),
    ("Tower", 1, 8),
    ("Knife", 0, 8),
    ("Vine", 0, 7),
    ("Pond", 0, 7),
    ("Snail road", 0, 7),
  )
  tab = open_tab("/")
  store_prints(tab, :founding, [at(3, 13)])
  use_tool(tab, "Crown", at(3, 13))
  use_tool(tab, tool, at(3, 13))
  expect drawn(tab, "crown") == crowns and drawn(tab, "tower") == towers
  expect (drawn(tab, "island") == 1) == (tool == "Island")
}

test "a saved crown with no tower is dropped, as a second one is, and the pictures are kept" {
  set_time_limit(120s)

  // These are a vine, a blank, a word, the initial and a later tower.
  (stray, has_capital) =
    (each(at(1, 2), at(1, 14), at(2, 6), at(2, 3), at(15, 1)), each(true, false))
  var plots = Chapter.founding.opening().plots
  plots[at(8, 11)].feature = :vine
  plots[stray].is_crowned = true
  plots[at(3, 13)].is_crowned = has_capital
  tab = open_book(book_with(:founding, plots))
  expect drawn(tab, "vine") == 11 and remark(tab).contains("as you left it")
  expected: List<Int> = if has_capital {
    [at(3, 13)]
  } else if stray == at(15, 1) {
    [stray]
  } else {
    []
  }

  expect marked(tab, "crown") == expected

  // A crown that was dropped doesn't wait for a tower.
  use_tool(tab, "Tower", stray)
  tab.reload()
  expect marked(tab, "crown") == expected
}
