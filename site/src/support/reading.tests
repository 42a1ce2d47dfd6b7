// Reads the page back as a person would see it, for the page tests.
import test_tabs { BrowserTab, css }
import ../chronicle { Chapter }
import ../grid { Square }

pub fn button(square: Square) -> Text { css("#square-{square}") }

// What a screen reader says of a square.
pub fn described(tab: BrowserTab, square: Square) -> Text { tab.name_of(button(square)) }

pub fn has_picture(tab: BrowserTab, picture: Str, square: Square) -> Bool {
  described(tab, square).contains(": a {picture}")
}

// A page's tab, whose whole name changes with its rank and its charter.
pub fn page(chapter: Chapter) -> Text { css("[role=tab]:has([data-page={chapter.numeral}])") }

pub fn drawn(tab: BrowserTab, subject: Str) -> Int { tab.count(css(".pictures [data-{subject}]")) }

// The squares that have a mark, such as the crown.
pub fn marked(tab: BrowserTab, mark: Str) -> List<Square> {
  List.filled_by(drawn(tab, mark), i => {
    marker = css(".pictures :nth-child({i + 1} of [data-{mark}])")
    number = tab.attribute(marker, "data-{mark}")?.to_int() else panic("the mark has no number")
    Square.of(number) else panic("the mark is in no square")
  })
}

pub fn gold_shown(tab: BrowserTab) -> Int {
  [total] = tab.texts(css(".total")) else panic("there isn't just one total")
  total.to_int() else panic("the total isn't a number")
}

// The ledger's lines for the words that are sworn.
pub fn sworn(tab: BrowserTab) -> List<Text> { tab.texts(css(".ledger li:has([aria-label=sworn])")) }

pub fn remark(tab: BrowserTab) -> Text { tab.texts(css(".remark")).join("") }

// Where a style has put something in the drawing, in which a square is 40 across.
pub fn position(tab: BrowserTab, selector: Str) -> (Int, Int) {
  style = tab.attribute(css(selector), "style") else panic("it has no style")
  [x, y] = style.replace("px", " ").replace(":", " ").words().list().filter_map(it => it.to_int())
    else panic("its style has no position")
  (x, y)
}

pub fn word_position(tab: BrowserTab, word: Str) -> (Int, Int) {
  position(tab, "[data-word='{word}']")
}
