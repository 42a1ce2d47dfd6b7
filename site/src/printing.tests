import test_tabs { css, open_tab }

with test_tabs

// The window stands for the paper inside its margins, at 96 pixels to the inch.
fn expect_one_sheet(width: Int, height: Int) {
  tab = open_tab("/")
  tab.resize(width, height)
  tab.set_printing(true)
  (whole, leaf) = (tab.bounding_box(css("html")), tab.bounding_box(css(".leaf")))
  expect whole.height <= F64(height) and not tab.overflows_horizontally(css("html"))
  expect leaf.width > F64(width) * 0.8 or leaf.height > F64(height) * 0.8
}

test "the leaf is printed whole on a sheet of letter paper that's turned sideways" {
  set_time_limit(120s)
  expect_one_sheet(979, 739)
}

test "the leaf fills one sheet, whatever the shape of the paper" {
  set_time_limit(120s)
  expect_one_sheet(each(480, 720, 1500), each(480, 720, 1050))
}
