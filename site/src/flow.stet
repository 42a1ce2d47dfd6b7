// Flows words around the squares that are closed to them. Writing is measured in quarters of a
// square, and the quarters are numbered in reading order, as the squares are.
import ./grid { square_count }

pub const quarters_in_line = grid.columns * 4
pub const quarter_count = square_count * 4

pub type Quarter = Int where 0 <= it < quarter_count
pub type Width = Int where 1 <= it <= quarters_in_line

// Whether a word that began at `start` would be whole: on the page, on one line, and in open
// squares only.
pub fn fits(start: Quarter, width: Width, open: [Bool]) -> Bool {
  claim result
    == (start % quarters_in_line + width <= quarters_in_line
      and every square in start / 4..=(start + width - 1) / 4 {
        square < open.size and open[square]
      })

  last = (start + width - 1) / 4
  start % quarters_in_line + width <= quarters_in_line
    and last < open.size
    and open[start / 4..last + 1].all(is_open => is_open)
}

// Every word has a place, each is whole, and each ends before the next begins.
pub spec fn is_layout(starts: [Quarter], widths: [Width], open: [Bool]) -> Bool {
  starts.size == widths.size
    and (every i in 0..starts.size { fits(starts[i], widths[i], open) })
    and (every i in 1..starts.size { starts[i - 1] + widths[i - 1] <= starts[i] })
}

fn first_fit(from: Size, width: Width, open: [Bool]) -> Quarter? {
  claim if result is some(start) { from <= start and fits(start, width, open) }
  claim every other: Quarter {
    if from <= other and fits(other, width, open) { result is some(start) and start <= other }
  }

  for start in from..quarter_count {
    if fits(start, width, open) { return start }
  }

  none
}

// Returns where each word starts, or none if they can't all stay on the page.
pub fn lay_out(widths: [Width], open: [Bool]) -> List<Quarter>? {
  claim if result is some(starts) { is_layout(starts, widths, open) }

  // It gives up only if there's no layout at all, and pushes no word further than it has to.
  claim every other: List<Quarter> {
    if is_layout(other, widths, open) {
      result is some(starts) and every i in 0..widths.size { starts[i] <= other[i] }
    }
  }

  var starts = List<Quarter>(), pen: Size = 0
  for done, width in widths {
    invariant pen == if done == 0 { 0 } else { starts[done - 1] + widths[done - 1] }
    invariant every other: List<Quarter> {
      if is_layout(other, widths, open) {
        every i in 0..done { starts[i] <= other[i] }
      }
    }

    start = try first_fit(pen, width, open)
    starts.push(start)
    pen = start + width
  }

  starts
}
