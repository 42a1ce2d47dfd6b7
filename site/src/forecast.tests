import ./support/folios { folio_of, word }

test "there's no best move when no word names anything" {
  expect best_move(folio_of([word(2)])) is none
}
