import test_tabs { css, open_tab }
import ./support/acting { press_square, scrape_page, turn_page, use_tool }
import ./support/opening { open_touch_screen }
import ./support/reading { button, described, drawn, gold_shown, position, remark, word_position }
import ./support/squares { at, under }

with test_tabs

test "the first leaf has all of its words" {
  tab = open_tab("/")
  expect tab.count(css("[data-word]")) == 63
}

test "the scribe's doodles are joined up" {
  tab = open_tab("/")
  expect tab.count(css("[data-vine]")) == 10 and tab.count(css("[data-vine=end]")) == 3
  expect tab.attribute(css("[data-vine=fork]"), "transform") == "translate(60 140) rotate(90)"

  // Eight squares of tower make four towers, and the road has planks at each end.
  expect [".roof", ".door", ".wall", ".planks"].map(part => tab.count(css(".leaf {part}")))
    == [4, 4, 6, 2]
}

test "a picture pushes the words along, and the knife lets them back" {
  set_time_limit(120s)
  tab = open_tab("/")
  expect word_position(tab, "king") == (160, 40)
  use_tool(tab, "Pond", at(2, 5))
  expect word_position(tab, "king") == (200, 40) and drawn(tab, "pond") == 6
  expect described(tab, at(2, 5)) == "Row 2, column 5: a pond"
  use_tool(tab, "Knife", at(2, 5))
  expect word_position(tab, "king") == (160, 40) and drawn(tab, "pond") == 5
  expect described(tab, at(2, 5)) == "Row 2, column 5: “king”"
}

test "a picture that would push the last word off the page is refused" {
  set_time_limit(120s)
  tab = open_tab("/")
  for row in [12, 13] {
    for column in [4, 6, 8, 10, 12] { press_square(tab, at(row, column)) }
  }

  before = word_position(tab, "island.")
  press_square(tab, at(11, 11))
  expect remark(tab).starts_with("No room!")
  expect drawn(tab, "tower") == 18 and word_position(tab, "island.") == before
}

test "the initial can't be drawn on, and an island needs a print" {
  tab = open_tab("/")
  use_tool(tab, "Vine", at(2, 3))
  expect remark(tab).starts_with("Not on the great initial.") and drawn(tab, "vine") == 10
  use_tool(tab, "Island", at(2, 14))
  expect remark(tab).starts_with("An island can only rise") and drawn(tab, "island") == 0
}

test "the arrow keys move between squares and stop at the edge, and Enter draws" {
  tab = open_tab("/")
  tab.focus(button(at(1, 13)))
  for key in ["right", "right", "up", "down", "enter"] { tab.press(key) }
  expect described(tab, at(2, 14)) == "Row 2, column 14: a tower"
}

test "keys pick up tools and undo, but not while the rules are open" {
  tab = open_tab("/")
  tab.press("v")
  tab.click("How to play")
  tab.press("p")
  tab.click("Back to the page")
  press_square(tab, at(1, 14))
  expect drawn(tab, "vine") == 11
  tab.press("ctrl+z")
  expect drawn(tab, "vine") == 10
}

test "the rules give the words that each charter needs" {
  tab = open_tab("/")
  tab.click("How to play")
  expect tab.has_text(
    css(".rules"),
    "6 on page I, 7 on page II, 8 on page III, 7 on page IV, 6 on page V.",
  )
}

test "the rules explain the saucer" {
  tab = open_tab("/")
  tab.click("How to play")
  expect tab.has_text(css(".rules"), "Put the saucer on a bare square that she can walk to.")
}

test "the page fits a phone, where a tap draws, and only the leaf is printed" {
  set_time_limit(120s)
  tab = open_touch_screen(width: 360, height: 740)
  expect not tab.overflows_horizontally(css("html"))
  tab.tap(button(at(8, 8)))
  expect gold_shown(tab) == 2 and tab.is_visible("Hint")
  tab.set_printing(true)
  expect tab.is_visible(css(".leaf")) and not tab.is_visible("Hint")
}

test "clicking at random breaks nothing" {
  set_time_limit(120s)
  open_tab("/").run_random_steps(80)
}

test "after heavy doodling, every word is drawn in order and clear of the pictures" {
  set_time_limit(120s)
  tab = open_tab("/")
  towers = [at(2, 6), at(3, 12), at(5, 3), at(6, 8), at(7, 8), at(10, 10)]
  for square in towers { press_square(tab, square) }
  expect drawn(tab, "tower") == 14 and drawn(tab, "word") == 63

  var last_end = (0, 0)
  for i, word in Chapter.founding.opening().words {
    (left, top) = position(tab, ":nth-child({i + 1} of .word)[data-word='{word.text}']")
    right = left + word.width * 10
    expect last_end <= (top, left) and 80 <= left and right <= 480 and top < 520
    expect not towers.any(tower => under(left, top) <= tower <= under(right - 1, top))
    last_end = (top, right)
  }
}

// The window stands for the paper inside its margins, at 96 pixels to the inch.
fn expect_one_sheet(width: Int, height: Int) {
  tab = open_tab("/")
  tab.resize(width, height)
  tab.set_printing(true)
  (whole, leaf) = (tab.bounding_box(css("html")), tab.bounding_box(css(".leaf")))
  expect whole.height <= F64(height) and not tab.overflows_horizontally(css("html"))
  expect leaf.width > F64(width) * 0.8 or leaf.height > F64(height) * 0.8
}

test "the leaf is printed whole on a sheet of letter paper that's turned sideways" {
  set_time_limit(120s)
  expect_one_sheet(979, 739)
}

test "the leaf fills one sheet, whatever the shape of the paper" {
  set_time_limit(120s)
  expect_one_sheet(each(480, 720, 1500), each(480, 720, 1050))
}

test "the page greets the scribe, and tells of Undo, Redo and starting afresh" {
  set_time_limit(120s)
  tab = open_tab("/")
  expect remark(tab)
    == "The tower beside “tower” has earned gold. Draw another just after “castle”."
  turn_page(tab, :war)
  expect remark(tab)
    == "A fresh page. Each colored word gilds the pictures of it that stand beside it."
  use_tool(tab, "Vine", at(7, 2))
  expect gold_shown(tab) == 1
  tab.click("Undo")
  expect remark(tab) == "Undone." and gold_shown(tab) == 0
  tab.click("Redo")
  expect remark(tab) == "Redone." and gold_shown(tab) == 1
  scrape_page(tab)
  expect remark(tab) == "Scraped back to the first doodles. To get your work back, undo it now."
  expect gold_shown(tab) == 0
}
