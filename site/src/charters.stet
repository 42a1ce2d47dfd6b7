// A leaf holds its charter while enough of its words are sworn.
import ./book { Book, Tracks }
import ./chronicle { Chapter }
import ./folio { Folio }
import ./gold

pub table words_needed(chapter: Chapter) -> Int {
  :founding => 6
  :war      => 7
  :damp     => 8
  :garden   => 7
  :cat      => 6
}

pub fn words_sworn(folio: Folio) -> Int {
  claim result == range_list(0, folio.words.size).count(index => gold.is_sworn(folio, index))

  var sworn = 0
  for index in 0..folio.words.size {
    if gold.is_sworn(folio, index) { sworn += 1 }
  }

  sworn
}

pub fn is_held(chapter: Chapter, folio: Folio) -> Bool {
  claim result == (words_sworn(folio) >= [6, 7, 8, 7, 6][Int(chapter)])

  words_sworn(folio) >= words_needed(chapter)
}

pub data Standing { gold: Int, has_charter: Bool }

// How each leaf would stand if it were opened, which the cat's prints have no part in.
pub fn standings(book: Book) -> List<Standing> {
  Chapter.all.map(chapter => {
    folio = book.open_at(chapter, Tracks {})
    Standing { gold: gold.total(folio), has_charter: is_held(chapter, folio) }
  })
}

// The gold of the whole book, which has a colophon only while every leaf holds its charter.
pub fn colophon_gold(all: [Standing]) -> Int? {
  claim (result is not none) == every standing in all { standing.has_charter }
  claim if result is some(leaves) { leaves == all.sum(standing => standing.gold) }

  if all.any(standing => not standing.has_charter) { return none }
  all.sum(standing => standing.gold)
}
