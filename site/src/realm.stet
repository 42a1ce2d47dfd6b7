// The realm is every picture that an unbroken way leads to from the crown.
import ./grid { Side, Square, share_a_side, square_count }
import ./plot { Plot, Plots, Subject }

type Kind = vine | tower | water | road

table kind_of(subject: Subject) -> Kind {
  :vine            => :vine
  :tower           => :tower
  :pond or :island => :water
  :road            => :road
}

spec fn kind_leads_to(from: Kind, to: Kind) -> Bool {
  from == to or from == :road or (from is :tower | :water and to == :road)
}

fn is_water(drawn: Plot) -> Bool { drawn.is_island or drawn.shows(:pond) }

// Whether the realm spreads from one square to the next. It needn't spread back again.
fn leads_to(from: Plot, to: Plot) -> Bool {
  claim result == any here: Subject {
    any there: Subject {
      from.shows(here) and to.shows(there) and kind_leads_to(kind_of(here), kind_of(there))
    }
  }

  if from.shows(:road) { return not to.is_blank() }
  (from.feature is not none and from.feature == to.feature)
    or (is_water(from) and is_water(to))
    or (to.shows(:road) and (from.shows(:tower) or is_water(from)))
}

spec fn is_step(plots: Plots, from: Square, to: Square) -> Bool {
  share_a_side(from, to) and leads_to(plots[from], plots[to])
}

spec data Way { squares: List<Square> }

spec fn is_way(plots: Plots, way: Way, goal: Square) -> Bool {
  squares = way.squares
  squares.size > 0
    and plots[squares[0]].is_crowned
    and squares[squares.size - 1] == goal
    and every i in 1..squares.size { is_step(plots, squares[i - 1], squares[i]) }
}

pub spec fn has_way_to(plots: Plots, goal: Square) -> Bool {
  any way: Way { is_way(plots, way, goal) }
}

// The crown has been reached, and nothing has that shouldn't be.
spec fn is_sound(plots: Plots, reached: [Bool], waiting: [Square]) -> Bool {
  reached.size == square_count
    and (every square in waiting { reached[square] })
    and every square: Square {
      if reached[square] { has_way_to(plots, square) } else { not plots[square].is_crowned }
    }
}

spec fn has_spread(plots: Plots, reached: [Bool], from: Square) -> Bool {
  require reached.size == square_count

  every to: Square {
    if is_step(plots, from, to) { reached[to] }
  }
}

proof fn way_goes_on(plots: Plots, from: Square, to: Square) {
  require has_way_to(plots, from) and is_step(plots, from, to)
  claim has_way_to(plots, to)

  prove every way: Way {
    if is_way(plots, way, from) { has_way_to(plots, to) }
  } by {
    prove is_way(plots, Way { squares: way.squares + [to] }, to)
  }
}

proof fn no_way_leads_out(plots: Plots, reached: [Bool], way: Way, goal: Square) {
  require is_sound(plots, reached, []) and is_way(plots, way, goal)
  require every from: Square {
    if reached[from] { has_spread(plots, reached, from) }
  }

  claim reached[goal]

  prove every i in 0..way.squares.size { reached[way.squares[i]] }
}

// Says of each square whether it's in the realm.
pub fn survey(plots: Plots) -> List<Bool> {
  claim result.size == square_count
  claim every square: Square { result[square] == has_way_to(plots, square) }

  var reached = plots.map(drawn => drawn.is_crowned)
  var waiting = grid.all_squares().filter(square => reached[square])
  prove every square: Square {
    if reached[square] { is_way(plots, Way { squares: [square] }, square) }
  }

  while waiting.pop() is some(square) {
    invariant is_sound(plots, reached, waiting)
    invariant every from: Square {
      if reached[from] and not waiting.has(from) { has_spread(plots, reached, from) }
    }

    for done, side in Side.all {
      invariant every from: Square {
        if reached[from] and not waiting.has(from) and from != square {
          has_spread(plots, reached, from)
        }
      }

      invariant every tried: Side {
        if Int(tried) < done
            and grid.neighbor(square, tried) is some(to)
            and is_step(plots, square, to) {
          reached[to]
        }
      }

      next = grid.neighbor(square, side) else continue
      if reached[next] or not leads_to(plots[square], plots[next]) { continue }
      proof way_goes_on(plots, square, next)
      reached[next] = true
      waiting.push(next)
    }
  }

  prove every goal: Square {
    if has_way_to(plots, goal) { reached[goal] }
  } by {
    prove every way: Way {
      if is_way(plots, way, goal) { reached[goal] }
    } by {
      no_way_leads_out(plots, reached, way, goal)
    }
  }

  reached
}
