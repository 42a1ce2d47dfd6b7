import random
import ./chronicle { Chapter }
import ./joins
import ./support/choosing { one_of }
import ./support/model

test "a leaf that's doodled on until it's full agrees with a plain model" (
  chapter: Chapter,
  seed: u16,
) {
  set_time_limit(120s)
  var folio = chapter.opening(), rng = random.new(seed), crowded_out = 0
  for _ in 0..320 {
    // Some strokes are aimed at towers, or the crown would seldom be placed or disturbed.
    towers = joins.squares_with(folio.plots, :tower)
    tool = one_of(Tool.all, edit rng)
    square: Square = match rng.below(8) {
      0 => plot.capital(folio.plots) else 0
      1 | 2 if not towers.is_empty() => one_of(towers, edit rng)
      else => rng.below(210)
    }

    if rng.below(2) == 0 { folio.add_print(square) }
    expected = model.press(folio.words, folio.plots, folio.prints, square, tool)
    var is_refused = false
    _ = tool.apply(edit folio, square) catch reason {
      is_refused = true
      if reason == :no_room { crowded_out += 1 }
    }

    expect is_refused == (expected is none)
    if expected is some(plots) { expect folio.plots == plots }
  }

  expect crowded_out > 0
  expect grid.all_squares().filter(it => folio.in_realm[it]) == model.realm(folio.plots)
  writing = model.write(folio.words, folio.plots)
  expect folio.starts.map(start => (F64(start % 56 * 10), F64(start / 56 * 40)))
    == writing.map(it => (it.area.left, it.area.top))
  accounts = model.accounts(writing, folio.plots)
  for square in 0..210 {
    expect gold.leaves_on(folio, square) == accounts.sum(given => given[square])
  }
}
