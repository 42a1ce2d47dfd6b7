// Reads the page back as a person would see it, for the page tests.
import test_tabs { BrowserTab, css }
import ../chronicle { Chapter }
import ../grid { Square }
import ./folios { at }

pub fn square(x: Int, y: Int) -> Text { css("#square-{at(x, y)}") }

pub fn button(square: Square) -> Text { css("#square-{square}") }

// What a screen reader says of a square.
pub fn described(tab: BrowserTab, square: Square) -> Text { tab.name_of(button(square)) }

// A page's tab, whose whole name changes with its rank and its charter.
pub fn page(chapter: Chapter) -> Text { css("[role=tab]:has([data-page={chapter.numeral}])") }

pub fn use_tool(tab: BrowserTab, tool: Str, x: Int, y: Int) {
  tab.click(css(".tools button", text: tool))
  tab.click(square(x, y))
}

// Drags the mouse from one square to another, in one move.
pub fn drag_tool(tab: BrowserTab, tool: Str, from: (Int, Int), to: (Int, Int)) {
  tab.click(css(".tools button", text: tool))
  tab.point_at(square(from.0, from.1), 10.0, 10.0)
  tab.pointer_down()
  tab.point_at(square(to.0, to.1), 10.0, 10.0)
  tab.pointer_up()
}

pub fn drawn(tab: BrowserTab, subject: Str) -> Int { tab.count(css(".pictures [data-{subject}]")) }

// The squares that have a mark, such as the crown.
pub fn marked(tab: BrowserTab, mark: Str) -> List<Int> {
  List.filled_by(drawn(tab, mark), i => {
    number = tab.attribute(css(".pictures :nth-child({i + 1} of [data-{mark}])"), "data-{mark}")
    number?.to_int() else panic("the mark is in no square")
  })
}

pub fn gold_shown(tab: BrowserTab) -> Int {
  [total] = tab.texts(css(".total")) else panic("there isn't just one total")
  total.to_int() else panic("the total isn't a number")
}

// The ledger's lines for the words that are sworn.
pub fn sworn(tab: BrowserTab) -> List<Text> { tab.texts(css(".ledger li:has([aria-label=sworn])")) }

pub fn remark(tab: BrowserTab) -> Text { tab.texts(css(".remark")).join("") }

// Where a style has put something in the drawing, in which a square is 40 across.
pub fn position(tab: BrowserTab, selector: Str) -> (Int, Int) {
  style = tab.attribute(css(selector), "style") else panic("it has no style")
  [x, y] = style.replace("px", " ").replace(":", " ").words().list().filter_map(it => it.to_int())
    else panic("its style has no position")
  (x, y)
}

pub fn word_position(tab: BrowserTab, word: Str) -> (Int, Int) {
  position(tab, "[data-word='{word}']")
}
