// How the words flow on the page. flow.tests and folio.tests try the same rules without one.
import test_tabs { css, open_tab }
import ./chronicle { Chapter }
import ./support/acting { press_square, use_tool }
import ./support/reading { described, drawn, position, remark, word_position }
import ./support/squares { at, under }

with test_tabs

test "the first leaf has all of its words" {
  tab = open_tab("/")
  expect tab.count(css("[data-word]")) == 63
}

test "a picture pushes the words along, and the knife lets them back" {
  set_time_limit(120s)
  tab = open_tab("/")
  expect word_position(tab, "king") == (160, 40)
  use_tool(tab, "Pond", at(2, 5))
  expect word_position(tab, "king") == (200, 40) and drawn(tab, "pond") == 6
  expect described(tab, at(2, 5)) == "Row 2, column 5: a pond"
  use_tool(tab, "Knife", at(2, 5))
  expect word_position(tab, "king") == (160, 40) and drawn(tab, "pond") == 5
  expect described(tab, at(2, 5)) == "Row 2, column 5: “king”"
}

test "a picture that would push the last word off the page is refused" {
  set_time_limit(120s)
  tab = open_tab("/")
  for row in [12, 13] {
    for column in [4, 6, 8, 10, 12] { press_square(tab, at(row, column)) }
  }

  before = word_position(tab, "island.")
  press_square(tab, at(11, 11))
  expect remark(tab).starts_with("No room!")
  expect drawn(tab, "tower") == 18 and word_position(tab, "island.") == before
}

test "after heavy doodling, every word is drawn in order and clear of the pictures" {
  set_time_limit(120s)
  tab = open_tab("/")
  towers = [at(2, 6), at(3, 12), at(5, 3), at(6, 8), at(7, 8), at(10, 10)]
  for square in towers { press_square(tab, square) }
  expect drawn(tab, "tower") == 14 and drawn(tab, "word") == 63

  var last_end = (0, 0)
  for i, word in Chapter.founding.opening().words {
    (left, top) = position(tab, ":nth-child({i + 1} of .word)[data-word='{word.text}']")
    right = left + word.width * 10
    expect last_end <= (top, left) and 80 <= left and right <= 480 and top < 520
    expect not towers.any(tower => under(left, top) <= tower <= under(right - 1, top))
    last_end = (top, right)
  }
}
