// How the pictures in neighboring squares join into one ornament.
import ./grid { Side, Square }
import ./plot { Plots, Subject }

pub fn squares_with(plots: Plots, subject: Subject) -> List<Square> {
  grid.all_squares().filter(square => plots[square].shows(subject))
}

// The sides of a square on which there's a picture of any of these subjects.
pub fn sides_with(plots: Plots, square: Square, subjects: [Subject]) -> List<Side> {
  Side.all.filter(side => {
    grid.neighbor(square, side) is some(other) and subjects.any(it => plots[other].shows(it))
  })
}

// Before it's turned, an end leads west, a bend leads west and south, and a fork has no north arm.
pub type Shape = lone | end | straight | bend | fork | crossing

// Gives the shape, and how many degrees to turn it clockwise.
table piece_for(north: Bool, east: Bool, south: Bool, west: Bool) -> (Shape, Int) {
  false | false | false | false => (:lone, 0)
  false | false | false | true  => (:end, 0)
  true  | false | false | false => (:end, 90)
  false | true  | false | false => (:end, 180)
  false | false | true  | false => (:end, 270)
  false | true  | false | true  => (:straight, 0)
  true  | false | true  | false => (:straight, 90)
  false | false | true  | true  => (:bend, 0)
  true  | false | false | true  => (:bend, 90)
  true  | true  | false | false => (:bend, 180)
  false | true  | true  | false => (:bend, 270)
  false | true  | true  | true  => (:fork, 0)
  true  | false | true  | true  => (:fork, 90)
  true  | true  | false | true  => (:fork, 180)
  true  | true  | true  | false => (:fork, 270)
  true  | true  | true  | true  => (:crossing, 0)
}

// The piece of vine or road that reaches just these sides.
pub fn piece(sides: [Side]) -> (Shape, Int) {
  piece_for(sides.has(:north), sides.has(:east), sides.has(:south), sides.has(:west))
}

// An SVG transform that turns something that leads west to lead to this side.
pub fn turned_to(side: Side) -> Text { "rotate({piece([side]).1})" }

// Picks one of `count` variations. It looks random, but a square always gets the same one.
pub fn whim(square: Square, count: Int) -> Int {
  (square * square * 31 + square * 17) % 101 % count
}
