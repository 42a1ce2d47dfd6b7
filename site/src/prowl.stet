// Plans the cat's way across the page. It's only a plan: the player may draw while she walks, so
// Folio.step_cat decides on each step as she takes it.
import random { Rng }
import ./folio { Folio, has_way_for }
import ./grid { Side, Square, Stride, column, row, square_count }

// She may start in a pocket that's walled in, so she considers a few ways and takes the longest.
const attempts = 3

// The route is empty only if no square is free.
pub fn plan(folio: Folio, seed: Int) -> List<Square> {
  var rng = random.new(seed), longest = List<Square>()
  free = List.filled_by(square_count, square => folio.is_free(square))
  for _ in 0..attempts {
    heading = Side.all[rng.below(4)]
    route = cross(free, heading, edit rng)
    if route.size > longest.size { longest = route }
  }

  longest
}

// Goes from as near one edge as she can land to as near the other as she can reach.
fn cross(free: [Bool], heading: Side, edit rng: Rng) -> List<Square> {
  var squares = grid.all_squares().filter(square => free[square])
  rng.shuffle(edit squares)
  squares.sort_by(square => column(square) * heading.across + row(square) * heading.down)
  start = squares.first() else return []
  came_from = explore(free, start, edit rng)

  var square = squares.last_where(other => came_from[other] is not none) else start
  var route: List<Square> = [square]
  while came_from[square] is some(previous) {
    route.push(previous)
    square = previous
  }

  route.reversed()
}

// Finds the most tempting way to each square that she can reach, and gives the square before it.
fn explore(free: [Bool], start: Square, edit rng: Rng) -> List<Square?> {
  var came_from: List<Square?> = List.filled(square_count, none)
  var frontier = Heap<(Int, Square)>()
  frontier.push((0, start), (a, b) => a < b)
  while frontier.pop((a, b) => a < b) is some((effort, square)) {
    for next in around(square) {
      if next == start or came_from[next] is not none or not is_clear(free, square, next) {
        continue
      }

      came_from[next] = square
      frontier.push((effort + reluctance(next) + rng.below(5), next), (a, b) => a < b)
    }
  }

  came_from
}

// She likes to be as close to the work as she can, which is also where her prints are most use.
fn reluctance(square: Square) -> Int {
  if not grid.is_margin(square) { return 1 }
  if around(square).all(other => grid.is_margin(other)) { 6 } else { 3 }
}

// She passes over both ends of a step, and any corner that it cuts.
fn is_clear(free: [Bool], from: Square, to: Square) -> Bool {
  free[from]
    and free[to]
    and free[row(from) * grid.columns + column(to)]
    and free[row(to) * grid.columns + column(from)]
}

spec fn touch(a: Square, b: Square) -> Bool {
  max((column(a) - column(b)).abs(), (row(a) - row(b)).abs()) == 1
}

fn around(square: Square) -> List<Square> {
  claim every other: Square { result.has(other) == touch(square, other) }

  [(-1, -1), (0, -1), (1, -1), (-1, 0), (1, 0), (-1, 1), (0, 1), (1, 1)].filter_map(
    ((across, down)) => grid.square_at(column(square) + across, row(square) + down)
  )
}

// She goes on from where she stands, or else comes in at the page's edge.
fn can_set_out_from(folio: Folio, square: Square) -> Bool {
  if folio.cat is some(stride) { return square == stride.to }
  grid.is_edge(square) and folio.is_free(square)
}

spec fn is_step(folio: Folio, from: Square, to: Square) -> Bool {
  touch(from, to) and has_way_for(folio, Stride { from, to })
}

spec data Walk { squares: List<Square> }

spec fn is_walk(folio: Folio, squares: [Square], goal: Square) -> Bool {
  squares.size > 0
    and can_set_out_from(folio, squares[0])
    and squares[squares.size - 1] == goal
    and every i in 1..squares.size { is_step(folio, squares[i - 1], squares[i]) }
}

pub spec fn can_walk_to(folio: Folio, goal: Square) -> Bool {
  any walk: Walk { is_walk(folio, walk.squares, goal) }
}

// The squares that she can step to. `free` is passed in since it's slow to work out.
fn steps_from(folio: Folio, free: [Bool], from: Square) -> List<Square> {
  proved require free.size == square_count
    and every square: Square { free[square] == folio.is_free(square) }
  claim every to: Square { result.has(to) == is_step(folio, from, to) }

  prove every to: Square {
    if touch(from, to) {
      is_clear(free, from, to) == has_way_for(folio, Stride { from, to })
    }
  }

  around(from).filter(to => is_clear(free, from, to))
}

// Every route that's been found can be walked, and she needs no steps to where she sets out.
spec fn are_sound(folio: Folio, routes: [List<Square>]) -> Bool {
  routes.size == square_count and every square: Square {
    (routes[square].is_empty() or is_walk(folio, routes[square], square))
      and if can_set_out_from(folio, square) { routes[square].size == 1 }
  }
}

spec fn has_no_shortcut(folio: Folio, routes: [List<Square>], from: Square) -> Bool {
  require routes.size == square_count

  routes[from].is_empty() or every to: Square {
    if is_step(folio, from, to) { 0 < routes[to].size <= routes[from].size + 1 }
  }
}

proof fn no_walk_is_shorter(folio: Folio, routes: [List<Square>], squares: [Square], goal: Square) {
  require are_sound(folio, routes) and is_walk(folio, squares, goal)
  require every from: Square { has_no_shortcut(folio, routes, from) }
  claim 0 < routes[goal].size <= squares.size

  if squares.size > 1 {
    no_walk_is_shorter(folio, routes, squares[..squares.size - 1], squares[squares.size - 2])
  }
}

// The route begins with the square that she sets out from. It's empty if she can't get there.
pub fn shortest_route(folio: Folio, goal: Square) -> List<Square> {
  claim result.is_empty() != can_walk_to(folio, goal)
  claim result.is_empty() or is_walk(folio, result, goal)
  claim every other: Walk {
    if is_walk(folio, other.squares, goal) { result.size <= other.squares.size }
  }

  free = List.filled_by(square_count, square => folio.is_free(square))
  var waiting = grid.all_squares().filter(square => can_set_out_from(folio, square))
  var routes: List<List<Square>> = List.filled_by(square_count, square => {
    if waiting.has(square) { [square] } else { [] }
  })

  while not waiting.is_empty() {
    invariant are_sound(folio, routes)
    invariant every square in waiting { not routes[square].is_empty() }
    invariant every from: Square { waiting.has(from) or has_no_shortcut(folio, routes, from) }

    square = waiting.remove(0)
    steps = steps_from(folio, free, square)
    for done, next in steps {
      invariant are_sound(folio, routes) and not routes[square].is_empty()
      invariant every other in waiting { not routes[other].is_empty() }
      invariant every from: Square {
        from == square or waiting.has(from) or has_no_shortcut(folio, routes, from)
      }

      invariant every to in steps[..done] { 0 < routes[to].size <= routes[square].size + 1 }

      if 0 < routes[next].size <= routes[square].size + 1 { continue }
      routes[next] = routes[square] + [next]
      waiting.push(next)
    }
  }

  prove every walk: Walk {
    if is_walk(folio, walk.squares, goal) { 0 < routes[goal].size <= walk.squares.size }
  } by {
    no_walk_is_shorter(folio, routes, walk.squares, goal)
  }

  prove routes[goal].is_empty() or is_walk(folio, Walk { squares: routes[goal] }.squares, goal)
  routes[goal]
}
