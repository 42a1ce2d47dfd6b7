// Tests name a square as the page does, by its row and then its column, from 1.
import random
import ../grid { Square }

pub fn at(row: Int, column: Int) -> Square {
  grid.square_at(column - 1, row - 1) else panic("that's off the page")
}

pub fn row_of(square: Square) -> Int { square / 14 + 1 }

pub fn column_of(square: Square) -> Int { square % 14 + 1 }

// The square that has this point of the drawing, in which a square is 40 across.
pub fn under(x: Int, y: Int) -> Square { at(y / 40 + 1, x / 40 + 1) }

pub fn any_square(edit rng: random.Rng) -> Square {
  column = 1 + rng.below(14)
  at(1 + rng.below(15), column)
}
