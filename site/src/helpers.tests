import ./folio { Folio, Word }
import ./grid { Square }
import ./plot { Subject }

pub fn at(x: Int, y: Int) -> Square { grid.square_at(x, y) else panic("that's off the page") }

// A word that's a whole number of squares wide. The first word on a page begins at (4, 1).
pub fn word(squares: Int, names: Subject? = none) -> Word {
  Word { text: "word", width: squares * 4, names }
}

pub fn folio_of(take words: List<Word>) -> Folio { Folio(words) else panic("the words don't fit") }
