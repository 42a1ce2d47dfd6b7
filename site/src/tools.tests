import random
import ./chronicle { Chapter }
import ./gold
import ./model

test "a leaf that's doodled on until it's full agrees with a plain model" (
  chapter: Chapter,
  seed: u16,
) {
  set_time_limit(120s)
  var folio = chapter.opening(), rng = random.new(seed), crowded_out = 0
  for _ in 0..150 {
    (tool, square) = (Tool.all[rng.below(6)], rng.below(210))
    if rng.below(2) == 0 { folio.add_print(square) }
    expected = model.press(folio.words, folio.plots, folio.prints, square, tool.subject)
    var is_refused = false
    _ = tool.apply(edit folio, square) catch reason {
      is_refused = true
      if reason == :no_room { crowded_out += 1 }
    }

    expect is_refused == (expected is none)
    if expected is some(plots) { expect folio.plots == plots }
  }

  expect crowded_out > 0
  writing = model.write(folio.words, folio.plots) else panic("the model accepted these pictures")
  expect folio.starts.map(start => (F64(start % 56 * 10), F64(start / 56 * 40)))
    == writing.map(it => (it.area.left, it.area.top))
  for square, drawn in folio.plots {
    expect gold.leaves_on(folio, square) == writing.sum(it => model.leaves(it, square, drawn))
  }
}
