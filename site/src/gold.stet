// Gold leaf is never stored. It's counted afresh from where the words lie now.
import ./folio { Folio }
import ./grid { Side, Square, column, row, square_count }
import ./plot { Plot, Subject }

spec fn share_a_side(a: Square, b: Square) -> Bool {
  (column(a) - column(b)).abs() + (row(a) - row(b)).abs() == 1
}

fn is_beside(folio: Folio, square: Square, index: Size) -> Bool {
  require index < folio.words.size
  claim result == any other: Square {
    share_a_side(square, other) and folio.words[index].lies_in(folio.starts[index], other)
  }

  lies_to(folio, square, :north, index)
    or lies_to(folio, square, :east, index)
    or lies_to(folio, square, :south, index)
    or lies_to(folio, square, :west, index)
}

fn lies_to(folio: Folio, square: Square, side: Side, index: Size) -> Bool {
  grid.neighbor(square, side) is some(other)
    and folio.words[index].lies_in(folio.starts[index], other)
}

// A named picture earns one leaf, or two if it stands on an island.
fn worth(drawn: Plot, named: Subject) -> Int {
  if not drawn.shows(named) { return 0 }
  if drawn.is_island and named != :island { 2 } else { 1 }
}

// The leaves that one word gives to one square.
pub fn award(folio: Folio, square: Square, index: Size) -> Int {
  require index < folio.words.size
  spec drawn = folio.plots[square]
  spec named = folio.words[index].names
  claim 0 <= result <= 2
  claim (result > 0)
    == (named is some(subject) and drawn.shows(subject) and is_beside(folio, square, index))
  claim (result == 2) == (result > 0 and drawn.is_island and named != :island)

  subject = folio.words[index].names else return 0
  leaves = worth(folio.plots[square], subject)
  if leaves > 0 and is_beside(folio, square, index) { leaves } else { 0 }
}

pub fn leaves_on(folio: Folio, square: Square) -> Int {
  claim result == range_list(0, folio.words.size).sum(index => award(folio, square, index))

  // Bare vellum earns nothing, and no picture costs gold.
  claim result >= 0 and if folio.plots[square].is_blank() { result == 0 }

  var leaves = 0
  for index in 0..folio.words.size { leaves += award(folio, square, index) }
  leaves
}

pub fn total(folio: Folio) -> Int {
  claim result == range_list(0, square_count).sum(square => leaves_on(folio, square))

  var leaves = 0
  for square in 0..square_count {
    if not folio.plots[square].is_blank() { leaves += leaves_on(folio, square) }
  }

  leaves
}

// The leaves that one word gives to all the pictures around it.
pub fn given_by(folio: Folio, index: Size) -> Int {
  var leaves = 0
  for square in 0..square_count { leaves += award(folio, square, index) }
  leaves
}
