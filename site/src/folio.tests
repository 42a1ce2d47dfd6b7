import ./support/folios { at, folio_of, word }

// Ten columns by twelve lines, less the initial.
const writing_squares = 116

fn landing(x: Int, y: Int) -> Stride { Stride { from: at(x, y), to: at(x, y) } }

test "a picture pushes later words along, and scraping it lets them back" {
  var folio = folio_of([word(1), word(2), word(1)])
  folio.draw(at(6, 1), :tower)
  expect folio.starts.map(start => start / 4) == [at(4, 1), at(7, 1), at(9, 1)]
  folio.scrape(at(6, 1))
  expect folio.starts.map(start => start / 4) == [at(4, 1), at(5, 1), at(7, 1)]
}

test "a full page refuses a picture among the words, but not one in the margin" {
  var folio = folio_of(List.filled(writing_squares - 1, word(1)))
  folio.draw(at(5, 5), :pond)
  expect folio.draw(at(6, 5), :pond) fails Refusal.no_room
  folio.draw(at(1, 5), :pond)
  folio.draw(at(5, 5), :vine)
  expect folio.plots.count(drawn => not drawn.is_blank()) == 2
}

test "a chronicle that's too long has no folio" {
  expect Folio(List.filled(writing_squares + 1, word(1))) is none
}

test "nothing is drawn on the initial" {
  var folio = folio_of([])
  expect folio.draw(at(3, 2), :vine) fails Refusal.on_initial
}

test "an island needs a print, carries a picture, and is scraped off last" {
  var folio = folio_of([])
  expect folio.draw(0, :island) fails Refusal.no_print
  folio.add_print(0)
  folio.draw(0, :island)
  folio.draw(0, :tower)
  expect folio.plots[0] == Plot { feature: :tower, is_island: true }
  folio.scrape(0)
  expect folio.plots[0] == Plot { is_island: true }
  folio.scrape(0)
  expect folio.plots[0].is_blank() and folio.prints == [0]
}

test "the cat keeps off pictures, the initial and even the tail of a word" {
  var folio = folio_of([Word { text: "tail", width: 5 }])
  folio.draw(0, :vine)
  expect [0, at(2, 1), at(4, 1), at(5, 1)].all(square => not folio.is_free(square))
  expect not folio.move_cat(landing(5, 1))
  expect folio.move_cat(landing(6, 1))
}

test "the cat leaps off if she's drawn on, or a word is pushed under her" {
  var folio = folio_of([word(1)])
  expect folio.move_cat(landing(5, 1))
  folio.draw(0, :vine)
  expect folio.cat == landing(5, 1)
  folio.draw(each(at(4, 1), at(5, 1)), :vine)
  expect folio.cat is none
}

test "the oldest print flakes off, and treading on one again makes it new" {
  var folio = folio_of([])
  for square in 0..max_prints { folio.add_print(square) }
  folio.add_print(0)
  folio.add_print(100)
  expect folio.prints.size == max_prints and folio.prints.has(0) and not folio.prints.has(1)
}

test "a saucer goes only on a bare square, and replaces any other" {
  var folio = folio_of([Word { text: "tail", width: 5 }])
  folio.draw(0, :vine)
  folio.put_saucer(1)
  folio.put_saucer(2)
  expect folio.put_saucer(each(0, at(2, 1), at(4, 1), at(5, 1))) fails Refusal.not_bare
  expect folio.saucer == 2
}

test "the saucer goes if a picture or a word comes under it, or under the cat" {
  var folio = folio_of([word(1)])
  folio.put_saucer(at(5, 1))
  expect folio.move_cat(landing(5, 0))
  folio.draw(0, :vine)
  expect folio.saucer == at(5, 1)
  folio.draw(each(at(4, 1), at(5, 1), at(5, 0)), :vine)
  expect folio.saucer is none
}

test "while a saucer is down, the cat leaves a print only there" {
  var folio = folio_of([])
  folio.put_saucer(1)
  folio.leave_print()
  expect folio.move_cat(landing(0, 0))
  folio.leave_print()
  expect folio.prints.is_empty() and folio.saucer == 1
  expect folio.move_cat(Stride { from: 0, to: 1 })
  folio.leave_print()
  expect folio.prints == [1] and folio.saucer is none
}
