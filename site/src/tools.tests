import random
import test_tabs { open_tab }
import ./chronicle { Chapter }
import ./joins
import ./support/acting { press_square, use_tool }
import ./support/choosing { one_of, tool_for }
import ./support/model
import ./support/opening { open_book }
import ./support/reading { described, drawn, remark }
import ./support/squares { at }
import ./support/storing { book_with, tracks_with }

test "a leaf that's doodled on until it's full agrees with a plain model" (
  chapter: Chapter,
  seed: u16,
) {
  set_time_limit(120s)
  var folio = chapter.opening(), rng = random.new(seed), crowded_out = 0
  for _ in 0..320 {
    // Some strokes are aimed at towers, or the crown would seldom be placed or disturbed.
    towers = joins.squares_with(folio.plots, :tower)
    tool = one_of(Tool.all, edit rng)
    square: Square = match rng.below(8) {
      0 => plot.capital(folio.plots) else 0
      1 | 2 if not towers.is_empty() => one_of(towers, edit rng)
      else => rng.below(210)
    }

    if rng.below(2) == 0 { folio.add_print(square) }
    expected = model.press(folio.words, folio.plots, folio.prints, square, tool)
    var is_refused = false
    _ = tool.apply(edit folio, square) catch reason {
      is_refused = true
      if reason == :no_room { crowded_out += 1 }
    }

    expect is_refused == (expected is none)
    if expected is some(plots) { expect folio.plots == plots }
  }

  expect crowded_out > 0
  expect grid.all_squares().filter(it => folio.in_realm[it]) == model.realm(folio.plots)
  writing = model.write(folio.words, folio.plots)
  expect folio.starts.map(start => (F64(start % 56 * 10), F64(start / 56 * 40)))
    == writing.map(it => (it.area.left, it.area.top))
  accounts = model.accounts(writing, folio.plots)
  for square in 0..210 {
    expect gold.leaves_on(folio, square) == accounts.sum(given => given[square])
  }
}

test "the initial can't be drawn on, and an island needs a print" with test_tabs {
  tab = open_tab("/")
  use_tool(tab, "Vine", at(2, 3))
  expect remark(tab).starts_with("Not on the great initial.") and drawn(tab, "vine") == 10
  use_tool(tab, "Island", at(2, 14))
  expect remark(tab).starts_with("An island can only rise") and drawn(tab, "island") == 0
}

test "every tool draws in every row and every column" with test_tabs {
  set_time_limit(120s)
  subject = each(Subject.all)

  // This path goes around the initial, and the cat has been all along it.
  path: List<Square> = List.filled_by(15, i => at(1 + i, 1 + (i + 8) % 14))
  tab = open_book(book_with(:founding, plot.blank_page()), tracks: tracks_with(:founding, path))
  tab.click(tool_for(subject).label)
  for square in path {
    press_square(tab, square)
    expect described(tab, square).contains(": {subject.with_article}")
  }

  expect drawn(tab, subject.name) == 15
  tab.click("Knife")
  for square in path { press_square(tab, square) }
  expect drawn(tab, subject.name) == 0
}
