// These squares are in a line, so that a drag skips some and crosses its own trail.
type Near = Square where it < 5

// What the mouse may do while its button is down.
type Wander = over(Near) | beside(Near)

fn marks_of(moves: [Move]) -> List<Mark> {
  var drag = Drag.idle, drawn = List<Mark>()
  for move in moves {
    (next, marks) = drag.after(move)
    drag = next
    drawn.extend(marks)
  }

  drawn
}

test "however a press wanders, it begins one stroke, and draws once on each square that it reaches" (
  first: Near,
  wandering: List<Wander>,
  is_broken_off: Bool,
) {
  var moves: List<Move> = [:press_left(first)], reached: List<Square> = [first]
  for wander in wandering {
    (crossing, square) = match wander {
      :over(near) => (Move.come_back, near)
      :beside(near) => (Move.stray, near)
    }

    moves.extend([crossing, :reach(square)])
    reached.push(square)
  }

  // The browser sends a click just when the button goes up on the square where it went down.
  moves.push(if is_broken_off { :break_off } else { :let_go })
  if (wandering.last() else :over(first)) == :over(first) { moves.push(:click(first)) }

  marks = marks_of(moves)
  is_called_off = is_broken_off and reached.all(it => it == first) and moves.last() != :click(first)
  expect marks.first() == if is_called_off { none } else { some(:begin(first)) }
  expect marks.count(it => it is :begin(_)) <= 1
  for square in 0..5 {
    is_on_the_way = reached.any(it => it <= square) and reached.any(it => it >= square)
    expect marks.count(it => it == :extend(square))
      == if is_on_the_way and square != first { 1 } else { 0 }
  }
}

test "once a drag is over, the mouse draws nothing until it's pressed again, but a key does" {
  drag: List<Move> = [:press_left(0), :reach(1), each(Move.let_go, Move.break_off)]
  expect marks_of(drag + [:reach(2), :stray, :let_go, :click(0)]) == [:begin(0), :extend(1)]
  expect marks_of(drag + [:key(3)]).last() == :begin(3)
  expect marks_of(drag + [:press_other, :reach(2), :let_go, :click(3)])[2..] == [:begin(3)]
}
