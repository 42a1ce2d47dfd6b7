table arms(shape: Shape) -> List<Side> {
  :lone     => []
  :end      => [:west]
  :straight => [:east, :west]
  :bend     => [:south, :west]
  :fork     => [:east, :south, :west]
  :crossing => [:north, :east, :south, :west]
}

test "a piece that's been turned reaches its neighbors, and no other side" {
  bits = each(0..16)
  sides = Side.all.filter(side => ((bits >> Int(side)) & 1) == 1)
  (shape, degrees) = piece(sides)
  reached = arms(shape).map(side => (Int(side) + degrees / 90) % 4)
  expect reached.sorted() == sides.map(side => Int(side))
}

test "pictures don't join round the edge of the page, or with other subjects" {
  var plots = plot.blank_page()
  for square in [13, 14, 28] { plots[square].feature = :vine }
  plots[15].feature = :pond
  expect sides_with(plots, 14, [:vine]) == [:south]
}
