// Where things are in the drawing of a leaf.
import ./flow { Quarter, quarters_in_line }
import ./grid { Square }

pub const square_size = 40
pub const quarter_size = square_size / 4
pub const width = grid.columns * square_size
pub const height = grid.rows * square_size

pub const initial_center = (
  grid.left_line * square_size + grid.initial_size * square_size / 2,
  grid.top_line * square_size + grid.initial_size * square_size / 2,
)

pub fn center(square: Square) -> (Int, Int) {
  half = square_size / 2
  (grid.column(square) * square_size + half, grid.row(square) * square_size + half)
}

// Every picture is drawn about the origin, and this SVG transform puts it in its square.
pub fn placed(square: Square) -> Text {
  (x, y) = center(square)
  "translate({x} {y})"
}

// The top left corner of a quarter.
pub fn corner(quarter: Quarter) -> (Int, Int) {
  (quarter % quarters_in_line * quarter_size, quarter / quarters_in_line * square_size)
}
