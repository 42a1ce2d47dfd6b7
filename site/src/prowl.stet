// Plans the cat's way across the page. It's only a plan: the player may draw while she walks, so
// Folio.step_cat decides on each step as she takes it.
import random { Rng }
import ./folio { Folio }
import ./grid { Side, Square, Stride, column, row, square_count }

// She may start in a pocket that's walled in, so she considers a few ways and takes the longest.
const attempts = 3

// The route is empty only if no square is free.
pub fn plan(folio: Folio, seed: Int) -> List<Square> {
  var rng = random.new(seed), longest = List<Square>()
  free = List.filled_by(square_count, square => folio.is_free(square))
  for _ in 0..attempts {
    heading = Side.all[rng.below(4)]
    route = cross(free, heading, edit rng)
    if route.size > longest.size { longest = route }
  }

  longest
}

// Goes from as near one edge as she can land to as near the other as she can reach.
fn cross(free: [Bool], heading: Side, edit rng: Rng) -> List<Square> {
  var squares = grid.all_squares().filter(square => free[square])
  rng.shuffle(edit squares)
  squares.sort_by(square => column(square) * heading.across + row(square) * heading.down)
  start = squares.first() else return []
  came_from = explore(free, start, edit rng)

  var square = squares.last_where(other => came_from[other] is not none) else start
  var route: List<Square> = [square]
  while came_from[square] is some(previous) {
    route.push(previous)
    square = previous
  }

  route.reversed()
}

// Finds the most tempting way to each square that she can reach, and gives the square before it.
fn explore(free: [Bool], start: Square, edit rng: Rng) -> List<Square?> {
  var came_from: List<Square?> = List.filled(square_count, none)
  var frontier = Heap<(Int, Square)>()
  frontier.push((0, start), (a, b) => a < b)
  while frontier.pop((a, b) => a < b) is some((effort, square)) {
    for next in around(square) {
      if not free[next] or next == start or came_from[next] is not none { continue }
      stride = Stride { from: square, to: next }
      if around(square).any(corner => stride.crosses(corner) and not free[corner]) { continue }
      came_from[next] = square
      frontier.push((effort + reluctance(next) + rng.below(5), next), (a, b) => a < b)
    }
  }

  came_from
}

// She likes to be as close to the work as she can, which is also where her prints are most use.
fn reluctance(square: Square) -> Int {
  if not grid.is_margin(square) { return 1 }
  if around(square).all(other => grid.is_margin(other)) { 6 } else { 3 }
}

fn around(square: Square) -> List<Square> {
  [(-1, -1), (0, -1), (1, -1), (-1, 0), (1, 0), (-1, 1), (0, 1), (1, 1)].filter_map(
    ((across, down)) => grid.square_at(column(square) + across, row(square) + down)
  )
}
