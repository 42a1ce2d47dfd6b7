import ./folio { Word }
import ./helpers { at, folio_of, word }

test "a picture earns a leaf above, below or after its word" {
  var folio = folio_of([word(2, names: :pond)])
  square = each(at(4, 0), at(5, 0), at(4, 2), at(5, 2), at(6, 1))
  folio.draw(square, :pond)
  expect leaves_on(folio, square) == 1 and total(folio) == 1 and given_by(folio, 0) == 1
}

test "a corner doesn't count, and nor does a picture of something else" {
  var folio = folio_of([word(2, names: :pond)])
  folio.draw(at(6, 2), :pond)
  folio.draw(at(5, 2), :tower)
  expect total(folio) == 0 and given_by(folio, 0) == 0
}

test "gold goes when its word is pushed away, and comes back with it" {
  var folio = folio_of([word(1), word(1, names: :vine)])
  folio.draw(at(5, 0), :vine)
  expect total(folio) == 1
  folio.draw(at(4, 1), :tower)
  expect total(folio) == 0
  folio.scrape(at(4, 1))
  expect total(folio) == 1
}

test "each word gives its own leaf, even if they share a square" {
  half = Word { text: "ivy", width: 2, names: :vine }
  var folio = folio_of([half, half])
  folio.draw(at(4, 2), :vine)
  expect total(folio) == 2
}

test "an island earns one leaf for itself, and doubles what stands on it" {
  var folio = folio_of([word(1, names: :island), word(1, names: :tower)])
  folio.add_print(at(5, 1))
  folio.draw(at(5, 1), :island)
  expect total(folio) == 1
  folio.draw(at(5, 1), :tower)
  expect total(folio) == 3
}
