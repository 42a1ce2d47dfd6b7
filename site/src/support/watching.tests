// Watches the cat, her saucer and her prints.
import test_tabs { BrowserTab, css, wait }
import ../grid { Square }
import ./reading { marked }

// The tests have their own number for her pace, so they'd notice a change to it.
pub const step_time = 420ms

pub fn prints(tab: BrowserTab) -> List<Square> { marked(tab, "print") }

// The one square, if any, that a screen reader hears this of.
fn square_with(tab: BrowserTab, thing: Str) -> Square? {
  target = css(".board [aria-label*='{thing}']")
  if tab.count(target) == 0 { return none }
  id = try tab.attribute(target, "id")
  Square.of(try id.replace("square-", "").to_int())
}

pub fn cat_at(tab: BrowserTab) -> Square? { square_with(tab, "the cat") }

pub fn saucer_at(tab: BrowserTab) -> Square? {
  heard = square_with(tab, "a saucer of milk")
  expect tab.count(css("[data-saucer]")) == if heard is none { 0 } else { 1 }
  if heard is not none {
    expect tab.attribute(css("[data-saucer]"), "data-saucer")?.to_int() == heard
  }

  heard
}

// Gives the squares that she's seen on until she has gone. No print may change before she jumps.
pub fn watch(tab: BrowserTab) -> List<Square> {
  before = prints(tab)
  var seen = List<Square>()
  while cat_at(tab) is some(here) {
    expect tab.count(css(".cat")) == 1 and prints(tab) == before
    if seen.last() != here { seen.push(here) }
    wait(step_time)
  }

  wait(600ms)
  expect tab.count(css(".cat")) == 0 and saucer_at(tab) is none
  seen
}
