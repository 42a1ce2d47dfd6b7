// undo.tests has the tests of Undo and Redo on the page.

test "the first step is still there after two thousand more" {
  (doodles, blank) = (Chapter.founding.opening().plots, plot.blank_page())
  var steps = Steps()
  steps.record(:founding, doodles, blank)
  for _ in 0..2000 { steps.record(:founding, blank, blank) }
  for _ in 0..2000 { expect steps.undo(:founding) == blank }
  expect steps.undo(:founding) == doodles and not steps.can_undo(:founding)
}
