import random
import ./sketch
import ./support/model

// The sketch is the start of a page, with the crown in its first square.
fn realm_of(start: Str) -> List<Square> {
  in_realm = survey(plot.crowned_at(sketch.read(start.pad_end(210, fill: '.')), 0))
  grid.all_squares().filter(square => in_realm[square])
}

test "snails cross lakes and pass through castles" { expect realm_of("ttrpoprttrvv").size == 12 }

test "a vine leads only to vines, and a tower and water need a road between them" {
  expect realm_of(each("trvr", "trvt", "trvp", "trvo", "trpt", "trpv", "trot")).size == 3
  expect realm_of(each("tv", "tp", "to", "t.t")).size == 1
}

test "a picture on an island is water too" {
  expect realm_of(each("TpVv.", "tTpr.", "TVTt.")).size == 4
  expect realm_of("trvVprt").size == 7
}

test "the realm crosses no corner, and doesn't go round the edge of the page" {
  expect realm_of("t..............t") == [0]
  expect realm_of("t............tt") == [0, 14]
}

test "any page's realm agrees with a plain model, and there's none without a crown" (
  seed: u16,
  seat: Square,
) {
  set_time_limit(120s)
  var rng = random.new(seed), letters = ""
  for square in 0..210 {
    letters.push(if square == seat { 't' } else { "..vvttpprrroVTPR"[rng.below(16)] })
  }

  expect not survey(sketch.read(letters)).has(true)
  plots = plot.crowned_at(sketch.read(letters), seat)
  in_realm = survey(plots)
  expect grid.all_squares().filter(square => in_realm[square]) == model.realm(plots)
}
