import ./helpers { folio_of, word }

fn is_on_edge(square: Square) -> Bool { column(square) is 0 | 13 or row(square) is 0 | 14 }

test "with clear margins, she crosses from edge to edge" {
  route = plan(folio_of(List.filled(40, word(2))), each(0..20))
  expect route.size >= 14 and is_on_edge(route[0]) and is_on_edge(route[route.size - 1])
}

test "she goes one free square at a time" (seed: u16, pictures: List<Square>) {
  var folio = folio_of(List.filled(12, word(3)))
  for square in pictures {
    folio.draw(square, :vine) catch _ { continue }
  }

  route = plan(folio, seed)
  expect route.all(square => folio.is_free(square))
  for i in 1..route.size {
    across = column(route[i]) - column(route[i - 1])
    down = row(route[i]) - row(route[i - 1])
    expect max(across.abs(), down.abs()) == 1
  }
}

test "she lands inside a full border, and stays away from a full page" {
  var folio = folio_of(List.filled(115, word(1)))
  for square in 0..square_count {
    if grid.is_margin(square) { folio.draw(square, :vine) }
  }

  expect plan(folio, 1) == [179]
  folio.draw(179, :vine)
  expect plan(folio, 1).is_empty()
}
