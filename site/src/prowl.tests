import ./chronicle { Chapter }
import ./support/folios { doodled, folio_of, word }
import ./support/model
import ./support/squares { at }

fn is_on_edge(square: Square) -> Bool { column(square) is 0 | 13 or row(square) is 0 | 14 }

test "with clear margins, she crosses from edge to edge" {
  route = plan(folio_of(List.filled(40, word(2))), each(0..20))
  expect route.size >= 14 and is_on_edge(route[0]) and is_on_edge(route[route.size - 1])
}

test "she goes one free square at a time" (seed: u16, pictures: List<Square>) {
  var folio = folio_of(List.filled(12, word(3)))
  for square in pictures {
    folio.draw(square, :vine) catch _ { continue }
  }

  route = plan(folio, seed)
  expect route.all(square => folio.is_free(square))
  for i in 1..route.size {
    across = column(route[i]) - column(route[i - 1])
    down = row(route[i]) - row(route[i - 1])
    expect max(across.abs(), down.abs()) == 1
    expect folio.move_cat(Stride { from: route[i - 1], to: route[i] })
  }
}

test "she lands inside a full border, and stays away from a full page" {
  var folio = folio_of(List.filled(115, word(1)))
  for square in 0..square_count {
    if grid.is_margin(square) { folio.draw(square, :vine) }
  }

  expect plan(folio, 1) == [at(13, 12)]
  folio.draw(at(13, 12), :vine)
  expect plan(folio, 1).is_empty()
}

test "among pictures, she starts as near one edge as she can, and gets as far as there's a way" {
  folio = doodled(each(Chapter.all), each(40, 150))
  free = grid.all_squares().filter(square => folio.is_free(square))
  for seed in 0..8 {
    route = plan(folio, seed)
    var reached: List<Square> = [route[0]]
    loop {
      wider = free.filter(
        a => reached.any(b => (column(a) - column(b)).abs() + (row(a) - row(b)).abs() <= 1)
      )
      if wider.size == reached.size { break }
      reached = wider
    }

    expect Side.all.any(heading => {
      free.all(square => progress(route[0], heading) <= progress(square, heading))
        and reached.all(
          square => progress(square, heading) <= progress(route[route.size - 1], heading)
        )
    })
  }
}

fn progress(square: Square, heading: Side) -> Int {
  square % 14 * heading.across + square / 14 * heading.down
}

test "her shortest route to each square is as long as a plain model's, from the edge or the page" {
  set_time_limit(120s)
  var folio = doodled(each(Chapter.all), each(0, 60))
  bare = model.bare_squares(folio.words, folio.plots)
  cat = each(none, grid.all_squares().last_where(it => bare[it] and not grid.is_margin(it)))
  if cat is some(square) { expect folio.move_cat(Stride { from: square, to: square }) }
  for goal in 0..210 by 3 {
    route = shortest_route(folio, goal)
    steps = model.steps_to(bare, cat.map(it => Int(it)), goal) else {
      expect route.is_empty()
      continue
    }

    expect route.size == steps + 1 and route.last() == goal
    expect if cat is none { is_on_edge(route[0]) } else { cat == route[0] }
    for i in 1..route.size { expect model.can_step(bare, route[i - 1], route[i]) }
  }
}

test "no route squeezes between two corners, or leads in through a full border" {
  var folio = folio_of([])
  for square in 0..square_count {
    if is_on_edge(square) and square != at(1, 1) { folio.draw(square, :vine) }
  }

  expect shortest_route(folio, at(1, 1)) == [at(1, 1)]
    and shortest_route(folio, at(2, 2)).is_empty()

  // Called, she may land inside it. Then it's the way out that's shut.
  expect folio.move_cat(Stride { from: at(2, 2), to: at(2, 2) })
  expect shortest_route(folio, at(4, 2)) == [at(2, 2), at(3, 2), at(4, 2)]
  expect shortest_route(folio, at(1, 1)).is_empty()
}
