import ./chronicle { Chapter }
import ./helpers { folio_of, word }
import ./measuring { doodled }

fn is_on_edge(square: Square) -> Bool { column(square) is 0 | 13 or row(square) is 0 | 14 }

test "with clear margins, she crosses from edge to edge" {
  route = plan(folio_of(List.filled(40, word(2))), each(0..20))
  expect route.size >= 14 and is_on_edge(route[0]) and is_on_edge(route[route.size - 1])
}

test "she goes one free square at a time" (seed: u16, pictures: List<Square>) {
  var folio = folio_of(List.filled(12, word(3)))
  for square in pictures {
    folio.draw(square, :vine) catch _ { continue }
  }

  route = plan(folio, seed)
  expect route.all(square => folio.is_free(square))
  for i in 1..route.size {
    across = column(route[i]) - column(route[i - 1])
    down = row(route[i]) - row(route[i - 1])
    expect max(across.abs(), down.abs()) == 1
    expect folio.step_cat(Stride { from: route[i - 1], to: route[i] })
  }
}

test "she lands inside a full border, and stays away from a full page" {
  var folio = folio_of(List.filled(115, word(1)))
  for square in 0..square_count {
    if grid.is_margin(square) { folio.draw(square, :vine) }
  }

  expect plan(folio, 1) == [179]
  folio.draw(179, :vine)
  expect plan(folio, 1).is_empty()
}

test "among pictures, she starts as near one edge as she can, and gets as far as there's a way" {
  folio = doodled(each(Chapter.all), each(40, 150))
  free = grid.all_squares().filter(square => folio.is_free(square))
  for seed in 0..8 {
    route = plan(folio, seed)
    var reached: List<Square> = [route[0]]
    loop {
      wider = free.filter(
        a => reached.any(b => (column(a) - column(b)).abs() + (row(a) - row(b)).abs() <= 1)
      )
      if wider.size == reached.size { break }
      reached = wider
    }

    expect Side.all.any(heading => {
      free.all(square => progress(route[0], heading) <= progress(square, heading))
        and reached.all(
          square => progress(square, heading) <= progress(route[route.size - 1], heading)
        )
    })
  }
}

fn progress(square: Square, heading: Side) -> Int {
  square % 14 * heading.across + square / 14 * heading.down
}
