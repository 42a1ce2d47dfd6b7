import ./support/folios { folio_of, word }
import ./support/squares { at }

// Ten columns by twelve lines, less the initial.
const writing_squares = 116

fn landing(square: Square) -> Stride { Stride { from: square, to: square } }

test "a picture pushes later words along, and scraping it lets them back" {
  var folio = folio_of([word(1), word(2), word(1)])
  folio.draw(at(2, 7), :tower)
  expect folio.starts.map(start => start / 4) == [at(2, 5), at(2, 8), at(2, 10)]
  folio.scrape(at(2, 7))
  expect folio.starts.map(start => start / 4) == [at(2, 5), at(2, 6), at(2, 8)]
}

test "a full page refuses a picture among the words, but not one in the margin" {
  var folio = folio_of(List.filled(writing_squares - 1, word(1)))
  folio.draw(at(6, 6), :pond)
  expect folio.draw(at(6, 7), :pond) fails Refusal.no_room
  folio.draw(at(6, 2), :pond)
  folio.draw(at(6, 6), :vine)
  expect folio.plots.count(drawn => not drawn.is_blank()) == 2
}

test "a chronicle that's too long has no folio" {
  expect Folio(List.filled(writing_squares + 1, word(1))) is none
}

test "nothing is drawn on the initial" {
  var folio = folio_of([])
  expect folio.draw(at(3, 4), :vine) fails Refusal.on_initial
}

test "an island needs a print, carries a picture, and is scraped off last" {
  var folio = folio_of([])
  expect folio.draw(at(1, 1), :island) fails Refusal.no_print
  folio.add_print(at(1, 1))
  folio.draw(at(1, 1), :island)
  folio.draw(at(1, 1), :tower)
  expect folio.plots[at(1, 1)] == Plot { feature: :tower, is_island: true }
  folio.scrape(at(1, 1))
  expect folio.plots[at(1, 1)] == Plot { is_island: true }
  folio.scrape(at(1, 1))
  expect folio.plots[at(1, 1)].is_blank() and folio.prints == [at(1, 1)]
}

test "the cat keeps off pictures, the initial and even the tail of a word" {
  var folio = folio_of([Word { text: "tail", width: 5 }])
  folio.draw(at(1, 1), :vine)
  expect [at(1, 1), at(2, 3), at(2, 5), at(2, 6)].all(square => not folio.is_free(square))
  expect not folio.move_cat(landing(at(2, 6)))
  expect folio.move_cat(landing(at(2, 7)))
}

test "the cat leaps off if she's drawn on, or a word is pushed under her" {
  var folio = folio_of([word(1)])
  expect folio.move_cat(landing(at(2, 6)))
  folio.draw(at(1, 1), :vine)
  expect folio.cat == landing(at(2, 6))
  folio.draw(each(at(2, 5), at(2, 6)), :vine)
  expect folio.cat is none
}

test "the oldest print flakes off, and treading on one again makes it new" {
  var folio = folio_of([])
  for square in 0..max_prints { folio.add_print(square) }
  folio.add_print(at(1, 1))
  folio.add_print(at(8, 3))
  expect folio.prints.size == max_prints
    and folio.prints.has(at(1, 1))
    and not folio.prints.has(at(1, 2))
}

test "a saucer goes only on a bare square, and replaces any other" {
  var folio = folio_of([Word { text: "tail", width: 5 }])
  folio.draw(at(1, 1), :vine)
  folio.put_saucer(at(1, 2))
  folio.put_saucer(at(1, 3))
  expect folio.put_saucer(each(at(1, 1), at(2, 3), at(2, 5), at(2, 6))) fails Refusal.not_bare
  expect folio.saucer == at(1, 3)
}

test "the saucer goes if a picture or a word comes under it, or under the cat" {
  var folio = folio_of([word(1)])
  folio.put_saucer(at(2, 6))
  expect folio.move_cat(landing(at(1, 6)))
  folio.draw(at(1, 1), :vine)
  expect folio.saucer == at(2, 6)
  folio.draw(each(at(2, 5), at(2, 6), at(1, 6)), :vine)
  expect folio.saucer is none
}

test "while a saucer is down, the cat leaves a print only there" {
  var folio = folio_of([])
  folio.put_saucer(at(1, 2))
  folio.leave_print()
  expect folio.move_cat(landing(at(1, 1)))
  folio.leave_print()
  expect folio.prints.is_empty() and folio.saucer == at(1, 2)
  expect folio.move_cat(Stride { from: at(1, 1), to: at(1, 2) })
  folio.leave_print()
  expect folio.prints == [at(1, 2)] and folio.saucer is none
}
