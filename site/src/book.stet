// What's kept between visits. It has no gold and no word positions, since those follow from it.
import json { Json }
import ./chronicle { Chapter }
import ./folio { Folio, leaves_room, spares_initial }
import ./grid { Square }
import ./plot { Plots }

pub data Book {
  bookmark: Chapter = :founding,
  pictures: Map<Chapter, Plots> = Map(),
  prints: Map<Chapter, List<Square>> = Map(),
}

pub Book is Json

// Saved pictures are held to the same rules as new ones, and are left out if they break them.
pub fn Book.open_at(self, chapter: Chapter) -> Folio {
  spec opening = chapter.opening()
  claim result.words == opening.words and result.cat is none
  claim result.plots == match @pictures.get(chapter) {
    some(plots) if spares_initial(plots) and leaves_room(plots, opening.words) => plots
    else => opening.plots
  }

  var folio = chapter.opening()
  if @prints.get(chapter) is some(prints) {
    for square in prints { folio.add_print(square) }
  }

  if @pictures.get(chapter) is some(plots) {
    folio.redraw(plots) catch _ { return folio }
  }

  folio
}
