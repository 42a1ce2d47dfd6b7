// The page is ruled into squares, which are numbered in reading order.

pub const columns = 14
pub const rows = 15
pub const square_count = columns * rows

pub type Square = Int where 0 <= it < square_count

// The sides are in clockwise order.
pub table Side | across: Int | down: Int {
  north        | 0           | -1
  east         | 1           | 0
  south        | 0           | 1
  west         | -1          | 0
}

pub fn all_squares() -> List<Square> { List.filled_by(square_count, square => square) }

pub fn column(square: Square) -> Int { square % columns }

pub fn row(square: Square) -> Int { square / columns }

// Returns none for a place that's off the page.
pub fn square_at(x: Int, y: Int) -> Square? {
  claim (result is not none) == (0 <= x < columns and 0 <= y < rows)
  claim if result is some(square) { column(square) == x and row(square) == y }

  if 0 <= x < columns and 0 <= y < rows { y * columns + x } else { none }
}

// The square that's nearest to a point, unless that's over half a square off the page. The point is
// measured in squares, from the top left corner.
pub fn square_near(x: F64, y: F64) -> Square? {
  if not (-0.5 <= x <= F64(columns) + 0.5 and -0.5 <= y <= F64(rows) + 0.5) { return none }
  square_at(x.floor().to_int_clamped(0, columns - 1), y.floor().to_int_clamped(0, rows - 1))
}

pub spec fn share_a_side(a: Square, b: Square) -> Bool {
  (column(a) - column(b)).abs() + (row(a) - row(b)).abs() == 1
}

pub fn neighbor(square: Square, side: Side) -> Square? {
  square_at(column(square) + side.across, row(square) + side.down)
}

// The squares that lead from one to another, each beside the last. `from` is left out.
pub fn way_between(from: Square, to: Square) -> List<Square> {
  var way = List<Square>(), here = from
  while here != to {
    (across, down) = (column(to) - column(here), row(to) - row(here))
    here += if across.abs() >= down.abs() {
      across.clamp(-1, 1)
    } else {
      down.clamp(-1, 1) * columns
    }

    way.push(here)
  }

  way
}

// One step of a walk. Whoever takes it passes over both ends, and any corner that it cuts.
pub data Stride { from: Square, to: Square }

pub fn Stride.crosses(self, square: Square) -> Bool {
  min(column(@from), column(@to)) <= column(square) <= max(column(@from), column(@to))
    and min(row(@from), row(@to)) <= row(square) <= max(row(@from), row(@to))
}

// The red lines lie so many squares from the page's top left corner. Outside them is the margin.
pub const left_line = 2
pub const right_line = columns - 2
pub const top_line = 1
pub const bottom_line = rows - 2

// The chronicle's first word is one great letter, which never moves. It's so many squares each way,
// in the corner where the writing begins.
pub const initial_size = 2

pub fn is_initial(square: Square) -> Bool {
  left_line <= column(square) < left_line + initial_size
    and top_line <= row(square) < top_line + initial_size
}

pub fn is_margin(square: Square) -> Bool {
  not (left_line <= column(square) < right_line and top_line <= row(square) < bottom_line)
}

pub fn is_edge(square: Square) -> Bool {
  column(square) == 0
    or column(square) == columns - 1
    or row(square) == 0
    or row(square) == rows - 1
}

expect neighbor(13, :east) is none and neighbor(14, :west) is none
expect neighbor(15, :north) == 1 and neighbor(15, :south) == 29
expect all_squares().filter(it => Stride { from: 16, to: 29 }.crosses(it)) == [15, 16, 29, 30]
expect square_near(-0.5, -0.5) == 0 and square_near(14.5, 15.5) == 209
expect square_near(4.99, -0.1) == 4 and square_near(4.0, -0.51) is none
expect way_between(30, 0) == [29, 15, 14, 0] and way_between(5, 5).is_empty()
