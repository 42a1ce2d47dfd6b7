fn ring_sizes(squares: [Square]) -> List<Int> {
  rings(squares).map(ring => Int(ring.size)).sorted()
}

test "squares that share a side share a shore, and ones that meet at a corner don't" {
  expect ring_sizes([0, 1]) == [6]
  expect ring_sizes([0, 15]) == [4, 4]
  expect shore([]) == ""
}

test "a moat has an inner shore too" { expect ring_sizes([0, 1, 2, 14, 16, 28, 29, 30]) == [4, 12] }

test "a frontier keeps inside its squares, round both kinds of corner" {
  expect frontier([0, 1, 14]) == "M78 2 L78 38 L38 38 L38 78 L2 78 L2 2 Z" and frontier([]) == ""
}
