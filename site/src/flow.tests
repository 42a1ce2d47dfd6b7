fn open_only(squares: [Int]) -> List<Bool> { List.filled_by(square_count, i => squares.has(i)) }

test "words follow each other, and may share a square" {
  expect lay_out([3, 2, 7], open_only([0, 1, 2])) == some([0, 3, 5])
}

test "a word goes past a closed square whole, and a short one doesn't slip into the gap" {
  expect lay_out([2, 3, 1], open_only([0, 2])) == some([0, 8, 11])
}

test "a word isn't broken over the end of a line" {
  expect lay_out([6], open_only([13, 14, 15])) == some([56])
}

test "the last quarter of the page can be used, but no more" {
  expect lay_out([3, 1], open_only([209])) == some([836, 839])
  expect lay_out([3, 2], open_only([209])) is none
}

test "no words need no room" { expect lay_out([], open_only([])) == some([]) }
