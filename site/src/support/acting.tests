// Does what a person would, for the page tests.
import test_tabs { BrowserTab, css }
import ../chronicle { Chapter }
import ../grid { Square }
import ./reading { button, page }

pub fn turn_page(tab: BrowserTab, chapter: Chapter) { tab.click(page(chapter)) }

pub fn scrape_page(tab: BrowserTab) {
  tab.click("Start afresh")
  tab.click("Scrape it")
}

pub fn pick_up(tab: BrowserTab, tool: Str) { tab.click(css(".tools button", text: tool)) }

pub fn press_square(tab: BrowserTab, square: Square) { tab.click(button(square)) }

pub fn use_tool(tab: BrowserTab, tool: Str, square: Square) {
  pick_up(tab, tool)
  press_square(tab, square)
}

pub fn move_to(tab: BrowserTab, square: Square) { tab.point_at(button(square), 10.0, 10.0) }

// Presses the mouse on the first square, and takes it to each of the others in one move.
pub fn hold_through(tab: BrowserTab, squares: [Square]) {
  move_to(tab, squares[0])
  tab.pointer_down()
  for square in squares[1..] { move_to(tab, square) }
}

pub fn drag_tool(tab: BrowserTab, tool: Str, squares: [Square]) {
  pick_up(tab, tool)
  hold_through(tab, squares)
  tab.pointer_up()
}
