// Turns what a pointer does into strokes.
//
// A press draws nothing at first, since it may still be called off. Its stroke begins at whichever
// comes first: it reaches a second square, it's let go just off the squares, or the browser sends
// its click. No click follows the second, and one that follows the first is ignored. So each press
// draws once at most.
import ./grid { Square }

// A drag is astray while the mouse is off the squares, but near enough to count as on one.
pub type Drag =
  // No button is down. A click draws.
  | idle
  // The left button is down, and has been on no other square.
  | held(square: Square, is_astray: Bool)
  // A stroke has begun, and has been through these squares in this order.
  | drawing(trail: Trail, is_astray: Bool)
  // That stroke is over. If it ended where it began the browser sends a click, which draws nothing.
  | spent

type Trail = List<Square> where it.size > 0

pub type Move =
  | press_left(Square)
  // A finger or another button goes down. A finger only taps, so that it can still scroll the page.
  | press_other
  | reach(Square)
  | stray
  | come_back
  | let_go
  // The mouse goes too far, the window loses the focus, or the browser takes the pointer over.
  | break_off
  | click(Square)
  // Enter or Space sends a click too, which is no part of any drag.
  | key(Square)

// What a move asks the desk to draw.
pub type Mark = begin(Square) | extend(Square)

pub fn Drag.is_down(self) -> Bool { self is :held(_, _) | :drawing(_, _) }

pub fn Drag.is_astray(self) -> Bool { self is :held(_, true) | :drawing(_, true) }

// Returns the drag as it is after the move, and what to draw.
pub fn Drag.after(self, move: Move) -> (Drag, List<Mark>) {
  match (self, move) {
    (_, :press_left(square)) => (:held(square, false), [])
    (_, :press_other) => (:idle, [])

    (_, :key(square)) | (:idle | :held(_, _), :click(square)) => (self, [:begin(square)])

    (:held(first, is_astray), :reach(square)) if square != first => {
      (trail, marks) = lengthened([first], square)
      (:drawing(trail, is_astray), [Mark.begin(first)] + marks)
    }
    (:held(square, _), :stray | :come_back) => (:held(square, move == :stray), [])
    (:held(square, true), :let_go) => (:idle, [:begin(square)])
    (:held(_, _), :let_go | :break_off) => (:idle, [])

    (:drawing(so_far, is_astray), :reach(square)) => {
      (trail, marks) = lengthened(so_far, square)
      (:drawing(trail, is_astray), marks)
    }
    (:drawing(trail, _), :stray | :come_back) => (:drawing(trail, move == :stray), [])
    (:drawing(_, _), :let_go | :break_off) => (:spent, [])

    else => (self, [])
  }
}

// A quick mouse skips squares, which would leave gaps in a vine. None is drawn on twice.
fn lengthened(take trail: Trail, to: Square) -> (Trail, List<Mark>) {
  way = grid.way_between(trail[trail.size - 1], to)
  marks = way.filter(square => not trail.has(square)).map(square => Mark.extend(square))
  (trail + way, marks)
}
