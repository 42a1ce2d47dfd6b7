import test_tabs { css, open_tab }
import ./support/acting { scrape_page, turn_page }
import ./support/opening { open_touch_screen }
import ./support/reading { drawn, gold_shown, position, remark, square, use_tool, word_position }

with test_tabs

test "the first leaf has all of its words" {
  tab = open_tab("/")
  expect tab.count(css("[data-word]")) == 63
}

test "the scribe's doodles are joined up" {
  tab = open_tab("/")
  expect tab.count(css("[data-vine]")) == 10 and tab.count(css("[data-vine=end]")) == 3
  expect tab.attribute(css("[data-vine=fork]"), "transform") == "translate(60 140) rotate(90)"

  // Eight squares of tower make four towers, and the road has planks at each end.
  expect [".roof", ".door", ".wall", ".planks"].map(part => tab.count(css(".leaf {part}")))
    == [4, 4, 6, 2]
}

test "a picture pushes the words along, and the knife lets them back" {
  set_time_limit(120s)
  tab = open_tab("/")
  expect word_position(tab, "king") == (160, 40)
  use_tool(tab, "Pond", 4, 1)
  expect word_position(tab, "king") == (200, 40) and drawn(tab, "pond") == 6
  expect tab.name_of(square(4, 1)) == "Row 2, column 5: a pond"
  use_tool(tab, "Knife", 4, 1)
  expect word_position(tab, "king") == (160, 40) and drawn(tab, "pond") == 5
  expect tab.name_of(square(4, 1)) == "Row 2, column 5: “king”"
}

test "a picture that would push the last word off the page is refused" {
  set_time_limit(120s)
  tab = open_tab("/")
  for y in [11, 12] {
    for x in [3, 5, 7, 9, 11] { tab.click(square(x, y)) }
  }

  before = word_position(tab, "island.")
  tab.click(square(10, 10))
  expect remark(tab).starts_with("No room!")
  expect drawn(tab, "tower") == 18 and word_position(tab, "island.") == before
}

test "the initial can't be drawn on, and an island needs a print" {
  tab = open_tab("/")
  use_tool(tab, "Vine", 2, 1)
  expect remark(tab).starts_with("Not on the great initial.") and drawn(tab, "vine") == 10
  use_tool(tab, "Island", 13, 1)
  expect remark(tab).starts_with("An island can only rise") and drawn(tab, "island") == 0
}

test "the arrow keys move between squares and stop at the edge, and Enter draws" {
  tab = open_tab("/")
  tab.focus(square(12, 0))
  for key in ["right", "right", "up", "down", "enter"] { tab.press(key) }
  expect tab.name_of(square(13, 1)) == "Row 2, column 14: a tower"
}

test "keys pick up tools and undo, but not while the rules are open" {
  tab = open_tab("/")
  tab.press("v")
  tab.click("How to play")
  tab.press("p")
  tab.click("Back to the page")
  tab.click(square(13, 0))
  expect drawn(tab, "vine") == 11
  tab.press("ctrl+z")
  expect drawn(tab, "vine") == 10
}

test "the rules give the words that each charter needs" {
  tab = open_tab("/")
  tab.click("How to play")
  expect tab.has_text(
    css(".rules"),
    "6 on page I, 7 on page II, 8 on page III, 7 on page IV, 6 on page V.",
  )
}

test "the rules explain the saucer" {
  tab = open_tab("/")
  tab.click("How to play")
  expect tab.has_text(css(".rules"), "Put the saucer on a bare square that she can walk to.")
}

test "the page fits a phone, where a tap draws, and only the leaf is printed" {
  set_time_limit(120s)
  tab = open_touch_screen(width: 360, height: 740)
  expect not tab.overflows_horizontally(css("html"))
  tab.tap(square(7, 7))
  expect gold_shown(tab) == 2 and tab.is_visible("Hint")
  tab.set_printing(true)
  expect tab.is_visible(css(".leaf")) and not tab.is_visible("Hint")
}

test "clicking at random breaks nothing" {
  set_time_limit(120s)
  open_tab("/").run_random_steps(80)
}

test "after heavy doodling, every word is drawn in order and clear of the pictures" {
  set_time_limit(120s)
  tab = open_tab("/")
  towers = [(5, 1), (11, 2), (2, 4), (7, 5), (7, 6), (9, 9)]
  for (x, y) in towers { tab.click(square(x, y)) }
  expect drawn(tab, "tower") == 14 and drawn(tab, "word") == 63

  var last_end = (0, 0)
  for i, word in Chapter.founding.opening().words {
    (left, top) = position(tab, ":nth-child({i + 1} of .word)[data-word='{word.text}']")
    right = left + word.width * 10
    expect last_end <= (top, left) and 80 <= left and right <= 480 and top < 520
    expect not towers.any(((x, y)) => y * 40 == top and left < x * 40 + 40 and x * 40 < right)
    last_end = (top, right)
  }
}

// The window stands for the paper inside its margins, at 96 pixels to the inch.
fn expect_one_sheet(width: Int, height: Int) {
  tab = open_tab("/")
  tab.resize(width, height)
  tab.set_printing(true)
  (whole, leaf) = (tab.bounding_box(css("html")), tab.bounding_box(css(".leaf")))
  expect whole.height <= F64(height) and not tab.overflows_horizontally(css("html"))
  expect leaf.width > F64(width) * 0.8 or leaf.height > F64(height) * 0.8
}

test "the leaf is printed whole on a sheet of letter paper that's turned sideways" {
  set_time_limit(120s)
  expect_one_sheet(979, 739)
}

test "the leaf fills one sheet, whatever the shape of the paper" {
  set_time_limit(120s)
  expect_one_sheet(each(480, 720, 1500), each(480, 720, 1050))
}

test "the page greets the scribe, and tells of Undo, Redo and starting afresh" {
  set_time_limit(120s)
  tab = open_tab("/")
  expect remark(tab)
    == "The tower beside “tower” has earned gold. Draw another just after “castle”."
  turn_page(tab, :war)
  expect remark(tab)
    == "A fresh page. Each colored word gilds the pictures of it that stand beside it."
  use_tool(tab, "Vine", 1, 6)
  expect gold_shown(tab) == 1
  tab.click("Undo")
  expect remark(tab) == "Undone." and gold_shown(tab) == 0
  tab.click("Redo")
  expect remark(tab) == "Redone." and gold_shown(tab) == 1
  scrape_page(tab)
  expect remark(tab) == "Scraped back to the first doodles. To get your work back, undo it now."
  expect gold_shown(tab) == 0
}
