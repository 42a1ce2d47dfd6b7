// Gold leaf is never stored. It's counted afresh from where the words lie now.
import ./folio { Folio, pictures_settle_the_words }
import ./grid { Side, Square, share_a_side, square_count }
import ./plot { Plot, Subject }
import ./realm

fn is_beside(folio: Folio, square: Square, index: Size) -> Bool {
  require index < folio.words.size
  claim result == any other: Square {
    share_a_side(square, other) and folio.words[index].lies_in(folio.starts[index], other)
  }

  lies_to(folio, square, :north, index)
    or lies_to(folio, square, :east, index)
    or lies_to(folio, square, :south, index)
    or lies_to(folio, square, :west, index)
}

fn lies_to(folio: Folio, square: Square, side: Side, index: Size) -> Bool {
  grid.neighbor(square, side) is some(other)
    and folio.words[index].lies_in(folio.starts[index], other)
}

// A named picture earns one leaf, or two if it stands on an island.
fn worth(drawn: Plot, named: Subject) -> Int {
  if not drawn.shows(named) { return 0 }
  if drawn.is_island and named != :island { 2 } else { 1 }
}

// The leaves with which one word gilds the picture in one square.
pub fn award(folio: Folio, square: Square, index: Size) -> Int {
  require index < folio.words.size
  spec drawn = folio.plots[square]
  spec named = folio.words[index].names
  claim 0 <= result <= 2
  claim (result > 0)
    == (named is some(subject) and drawn.shows(subject) and is_beside(folio, square, index))
  claim (result == 2) == (result > 0 and drawn.is_island and named != :island)

  subject = folio.words[index].names else return 0
  leaves = worth(folio.plots[square], subject)
  if leaves > 0 and is_beside(folio, square, index) { leaves } else { 0 }
}

// A word is sworn while it gilds a picture in the realm.
pub fn is_sworn(folio: Folio, index: Size) -> Bool {
  require index < folio.words.size
  claim result == any square: Square {
    realm.has_way_to(folio.plots, square) and award(folio, square, index) > 0
  }

  if folio.words[index].names is none { return false }
  for square in 0..square_count {
    if folio.in_realm[square] and award(folio, square, index) > 0 { return true }
  }

  false
}

// A sworn word pays the crowned tower one leaf, or two if it stands on an island.
fn tribute(folio: Folio, square: Square, index: Size) -> Int {
  require index < folio.words.size

  if not folio.plots[square].is_crowned or not is_sworn(folio, index) { return 0 }
  if folio.plots[square].is_island { 2 } else { 1 }
}

// All the leaves that one word gives to one square.
fn payment(folio: Folio, square: Square, index: Size) -> Int {
  require index < folio.words.size

  award(folio, square, index) + tribute(folio, square, index)
}

pub fn leaves_on(folio: Folio, square: Square) -> Int {
  claim result == range_list(0, folio.words.size).sum(index => payment(folio, square, index))

  // Bare vellum earns nothing, and no picture costs gold.
  claim result >= 0 and if folio.plots[square].is_blank() { result == 0 }

  var leaves = 0
  for index, word in folio.words {
    if word.names is not none { leaves += payment(folio, square, index) }
  }

  leaves
}

pub fn total(folio: Folio) -> Int {
  claim result == range_list(0, square_count).sum(square => leaves_on(folio, square))

  var leaves = 0
  for square in 0..square_count {
    if not folio.plots[square].is_blank() { leaves += leaves_on(folio, square) }
  }

  leaves
}

// The leaves that one word gives to all the pictures around it, and to the crown.
pub fn given_by(folio: Folio, index: Size) -> Int {
  require index < folio.words.size
  claim result == range_list(0, square_count).sum(square => payment(folio, square, index))

  var leaves = 0
  for square in 0..square_count { leaves += payment(folio, square, index) }
  leaves
}

// Why a leaf has less gold than it had. There may be several reasons at once.
pub type Loss = picture_gone | word_parted | less_tribute

pub fn loss_between(before: Folio, after: Folio) -> Loss {
  require before.words.size == after.words.size

  var loss = Loss.less_tribute
  for index, word in before.words {
    subject = word.names else continue
    for square in 0..square_count {
      if award(before, square, index) == 0 or award(after, square, index) > 0 { continue }
      if not after.plots[square].shows(subject) { return :picture_gone }
      loss = :word_parted
    }
  }

  loss
}

// The ledger, which is by word, comes to the same total as the seals, which are by square.
pub proof fn the_ledger_adds_up(folio: Folio) {
  claim range_list(0, folio.words.size).sum(index => given_by(folio, index)) == total(folio)

  adds_up_so_far(folio, folio.words.size)
}

// What the first few words give to the first few squares, added up square by square.
spec fn subtotal(folio: Folio, words: Size, squares: Size) -> Int {
  require words <= folio.words.size and squares <= square_count

  range_list(0, squares)
    .sum(square => range_list(0, words).sum(index => payment(folio, square, index)))
}

proof fn adds_up_so_far(folio: Folio, words: Size) {
  require words <= folio.words.size
  claim range_list(0, words).sum(index => given_by(folio, index))
    == subtotal(folio, words, square_count)

  if words > 0 {
    adds_up_so_far(folio, words - 1)
    one_more_word(folio, words - 1, square_count)
  }
}

proof fn one_more_word(folio: Folio, index: Size, squares: Size) {
  require index < folio.words.size and squares <= square_count
  claim subtotal(folio, index + 1, squares)
    == subtotal(folio, index, squares)
      + range_list(0, squares).sum(square => payment(folio, square, index))

  if squares > 0 { one_more_word(folio, index, squares - 1) }
}

// No gold is left over from where a word used to be, and none comes from the cat or her prints.
pub proof fn gold_has_no_memory(one: Folio, other: Folio, square: Square, index: Size) {
  require one.words == other.words and one.plots == other.plots and index < one.words.size
  claim award(one, square, index) == award(other, square, index)

  // An award looks only at the pictures and where the words lie, and the first settles the second.
  pictures_settle_the_words(one, other)
}

// Nor does it matter to the realm or its tribute in what order the pictures were drawn.
pub proof fn tribute_has_no_memory(one: Folio, other: Folio, square: Square, index: Size) {
  require one.words == other.words and one.plots == other.plots and index < one.words.size
  claim one.in_realm[square] == other.in_realm[square]
  claim is_sworn(one, index) == is_sworn(other, index)
  claim payment(one, square, index) == payment(other, square, index)

  // The realm looks only at the pictures, and swearing also at where the words lie.
  pictures_settle_the_words(one, other)
}

// All that a word gives beyond its gilding is one tribute, and that just when it's sworn.
pub proof fn no_word_pays_twice(folio: Folio, seat: Square, index: Size) {
  require index < folio.words.size and folio.plots[seat].is_crowned

  spec due = if folio.plots[seat].is_island { 2 } else { 1 }
  claim given_by(folio, index)
    == range_list(0, square_count).sum(square => award(folio, square, index))
      + if is_sworn(folio, index) { due } else { 0 }

  pays_once_so_far(folio, seat, index, square_count)
}

proof fn pays_once_so_far(folio: Folio, seat: Square, index: Size, squares: Size) {
  require index < folio.words.size and folio.plots[seat].is_crowned and squares <= square_count
  claim range_list(0, squares).sum(square => payment(folio, square, index))
    == range_list(0, squares).sum(square => award(folio, square, index))
      + if seat < squares { tribute(folio, seat, index) } else { 0 }

  if squares > 0 { pays_once_so_far(folio, seat, index, squares - 1) }
}

// Without a crown there's no realm, and a square has just the gold that its picture earns.
pub proof fn no_crown_no_tribute(folio: Folio, square: Square) {
  require every other: Square { not folio.plots[other].is_crowned }
  claim not folio.in_realm[square]
  claim every index in 0..folio.words.size { not is_sworn(folio, index) }
  claim leaves_on(folio, square)
    == range_list(0, folio.words.size).sum(index => award(folio, square, index))
}
