// What's kept between visits. It has no gold and no word positions, since those follow from it.
import json { Json }
import ./chronicle { Chapter }
import ./folio { Folio, crowns_take_no_room, leaves_room, max_prints, spares_initial }
import ./grid { Square }
import ./plot { Plots }

pub data Book {
  bookmark: Chapter = :founding,
  pictures: Map<Chapter, Plots> = Map(),
  // Only older saves have these. A leaf uses them until it has Tracks.
  prints: Map<Chapter, List<Square>> = Map(),
}

pub Book is Json

// The cat comes unasked, perhaps while the scribe is drawing in another window, and a browser has
// no lock on its storage. So her prints are saved apart, where they can't write over a picture.
pub data Tracks { prints: Map<Chapter, List<Square>> = Map() }
pub Tracks is Json

// A leaf's prints are always like this, so only a damaged save has any others.
spec fn are_few_and_apart(prints: [Square]) -> Bool {
  prints.size <= max_prints and every later in 0..prints.size {
    every earlier in 0..later { prints[earlier] != prints[later] }
  }
}

// Saved pictures are held to the same rules as new ones, and are left out if they break them.
// But a crown that's out of place costs nothing else.
pub fn Book.open_at(self, chapter: Chapter, tracks: Tracks) -> Folio {
  spec opening = chapter.opening()
  claim result.words == opening.words and result.cat is none and result.saucer is none
  claim result.plots == match @pictures.get(chapter) {
    some(plots) if spares_initial(plots) and leaves_room(plots, opening.words) =>
      plot.without_stray_crowns(plots)
    else => opening.plots
  }

  // It has the saved prints, in their order, and never any others.
  spec kept = tracks.prints.get(chapter) else @prints.get(chapter) else []
  claim if are_few_and_apart(kept) { result.prints == kept }
  claim every square in result.prints { kept.has(square) }

  var folio = chapter.opening()
  prints = tracks.prints.get(chapter) else @prints.get(chapter) else []
  for done, square in prints {
    invariant if are_few_and_apart(prints) { folio.prints == prints[..done] }

    folio.add_print(square)
  }

  if @pictures.get(chapter) is some(plots) {
    proof crowns_take_no_room(plots, plot.capital(plots), folio.words)
    folio.redraw(plot.without_stray_crowns(plots)) catch _ { return folio }
  }

  folio
}
