// What's kept between visits. It has no gold and no word positions, since those follow from it.
import json { Json }
import ./chronicle { Chapter }
import ./folio { Folio, leaves_room, spares_initial }
import ./grid { Square }
import ./plot { Plots }

pub data Book {
  bookmark: Chapter = :founding,
  pictures: Map<Chapter, Plots> = Map(),
  // Only older saves have these. A leaf uses them until it has Tracks.
  prints: Map<Chapter, List<Square>> = Map(),
}

pub Book is Json

// The cat comes unasked, perhaps while the scribe is drawing in another window, and a browser has
// no lock on its storage. So her prints are saved apart, where they can't write over a picture.
pub data Tracks { prints: Map<Chapter, List<Square>> = Map() }
pub Tracks is Json

// Saved pictures are held to the same rules as new ones, and are left out if they break them.
pub fn Book.open_at(self, chapter: Chapter, tracks: Tracks) -> Folio {
  spec opening = chapter.opening()
  claim result.words == opening.words and result.cat is none
  claim result.plots == match @pictures.get(chapter) {
    some(plots) if spares_initial(plots) and leaves_room(plots, opening.words) => plots
    else => opening.plots
  }

  var folio = chapter.opening()
  prints = tracks.prints.get(chapter) else @prints.get(chapter) else []
  for square in prints { folio.add_print(square) }
  if @pictures.get(chapter) is some(plots) {
    folio.redraw(plots) catch _ { return folio }
  }

  folio
}
