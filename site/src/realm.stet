// The realm is every picture that an unbroken way leads to from the crown.
import ./grid { Side, Square, share_a_side, square_count }
import ./plot { Plot, Plots, Subject }

type Kind = vine | tower | water | road

table kind_of(subject: Subject) -> Kind {
  :vine            => :vine
  :tower           => :tower
  :pond or :island => :water
  :road            => :road
}

spec fn kind_leads_to(from: Kind, to: Kind) -> Bool {
  from == to or from == :road or (from is :tower | :water and to == :road)
}

fn is_water(drawn: Plot) -> Bool { drawn.is_island or drawn.shows(:pond) }

// Whether the realm spreads from one square to the next. It needn't spread back again.
fn leads_to(from: Plot, to: Plot) -> Bool {
  claim result == any here: Subject {
    any there: Subject {
      from.shows(here) and to.shows(there) and kind_leads_to(kind_of(here), kind_of(there))
    }
  }

  if from.shows(:road) { return not to.is_blank() }
  (from.feature is not none and from.feature == to.feature)
    or (is_water(from) and is_water(to))
    or (to.shows(:road) and (from.shows(:tower) or is_water(from)))
}

spec fn is_step(plots: Plots, from: Square, to: Square) -> Bool {
  share_a_side(from, to) and leads_to(plots[from], plots[to])
}

spec fn is_way(plots: Plots, way: [Square], goal: Square) -> Bool {
  way.size > 0
    and plots[way[0]].is_crowned
    and way[way.size - 1] == goal
    and every i in 1..way.size { is_step(plots, way[i - 1], way[i]) }
}

pub spec fn has_way_to(plots: Plots, goal: Square) -> Bool {
  any way: List<Square> { is_way(plots, way, goal) }
}

// Says of each square whether it's in the realm.
pub fn survey(plots: Plots) -> List<Bool> {
  claim result.size == square_count
  claim every square: Square { result[square] == has_way_to(plots, square) }

  var reached = plots.map(drawn => drawn.is_crowned)
  var waiting = grid.all_squares().filter(square => reached[square])
  while waiting.pop() is some(square) {
    for side in Side.all {
      next = grid.neighbor(square, side) else continue
      if reached[next] or not leads_to(plots[square], plots[next]) { continue }
      reached[next] = true
      waiting.push(next)
    }
  }

  reached
}
