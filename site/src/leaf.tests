import test_tabs { css, open_tab }
import ./reading { use_tool }

with test_tabs

test "a picture is drawn in the square that was pressed" {
  here = "[transform^='translate(540 300)']"
  (tool, selector) = each(
    ("Vine", "{here}[data-vine]"),
    ("Tower", "{here}[data-tower]"),
    ("Snail road", "{here}[data-road]"),
    ("Pond", "{here} [data-pond]"),
  )
  tab = open_tab("/")
  use_tool(tab, tool, 13, 7)
  expect tab.count(css(".pictures {selector}")) == 1
}

test "a road turns toward the tower above it" {
  tab = open_tab("/")
  use_tool(tab, "Snail road", 12, 4)
  expect tab.attribute(css("[data-road=end] > :has(.road)"), "transform") == "rotate(90)"
}
