// Leaves and pictures for tests to start from.
import random
import ../chronicle { Chapter }
import ../folio { Folio, Word }
import ../joins
import ../plot { Plots, Subject }
import ../sketch
import ./choosing { one_of }
import ./model

// A word that's a whole number of squares wide. The first word on a page begins at row 2, column 5.
pub fn word(squares: Int, names: Subject? = none) -> Word {
  Word { text: "word", width: squares * 4, names }
}

pub fn folio_of(take words: List<Word>) -> Folio { Folio(words) else panic("the words don't fit") }

// A leaf with pictures, islands and prints scattered over it.
pub fn doodled(chapter: Chapter, strokes: Int) -> Folio {
  var folio = chapter.opening(), rng = random.new(Int(chapter))
  for _ in 0..strokes {
    square = rng.below(210)
    folio.add_print(square)
    if rng.below(4) == 0 {
      folio.draw(square, :island) catch _ { continue }
    }

    folio.draw(square, one_of(Subject.all, edit rng)) catch _ { continue }
  }

  folio
}

// The same leaf, with the crown on whichever tower has the widest realm.
pub fn crowned(take folio: Folio) -> Folio {
  towers = joins.squares_with(folio.plots, :tower)
  folio.crown(
    towers.max_by(it => model.realm(plot.crowned_at(folio.plots, it)).size)
      else panic("there's no tower")
  )
  folio
}

// Each paragraph is a chapter's name, and then a sketch. A separate program searched for the first
// four. The scripts in test/ read them too.
const solutions: Str = embed "chartered.txt"

// Pictures that win the chapter's charter, with the crown on their first tower.
pub fn chartered(chapter: Chapter) -> Plots {
  [drawing] = solutions.split_text("\n\n").list().filter_map(it => it.strip_prefix(chapter.name))
    else panic("the chapter has no sketch")
  var plots = sketch.read(drawing)
  plots[plots.find_where(it => it.shows(:tower)) else panic("there's no tower")].is_crowned = true
  plots
}
