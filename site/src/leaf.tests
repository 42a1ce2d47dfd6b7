import test_tabs { css, open_tab }
import ./support/acting { use_tool }
import ./support/folios { crowned, doodled }
import ./support/measuring { squares_of }
import ./support/model
import ./support/opening { open_still }
import ./support/squares { at }

with test_tabs

test "a picture is drawn in the square that was pressed" {
  here = "[transform^='translate(540 300)']"
  (tool, selector) = each(
    ("Vine", "{here}[data-vine]"),
    ("Tower", "{here}[data-tower]"),
    ("Snail road", "{here}[data-road]"),
    ("Pond", "{here} [data-pond]"),
  )
  tab = open_tab("/")
  use_tool(tab, tool, at(8, 14))
  expect tab.count(css(".pictures {selector}")) == 1
}

test "the scribe's doodles are joined up" {
  tab = open_tab("/")
  expect tab.count(css("[data-vine]")) == 10 and tab.count(css("[data-vine=end]")) == 3
  expect tab.attribute(css("[data-vine=fork]"), "transform") == "translate(60 140) rotate(90)"

  // Eight squares of tower make four towers, and the road has planks at each end.
  expect [".roof", ".door", ".wall", ".planks"].map(part => tab.count(css(".leaf {part}")))
    == [4, 4, 6, 2]
}

test "a road turns toward the tower above it" {
  tab = open_tab("/")
  use_tool(tab, "Snail road", at(5, 13))
  expect tab.attribute(css("[data-road=end] > :has(.road)"), "transform") == "rotate(90)"
}

test "on a crowded leaf, every word, picture, seal and print is where the rules put it" {
  set_time_limit(120s)
  (chapter, window_width) = each(
    (Chapter.founding, 1280),
    (Chapter.war, 360),
    (Chapter.damp, 1280),
    (Chapter.garden, 800),
    (Chapter.cat, 360),
  )
  folio = each(doodled(chapter, 150), crowned(doodled(chapter, 150)))
  written = model.write(folio.words, folio.plots)
  tab = open_still(chapter, folio, window_width: window_width)
  expect squares_of(tab, ".board button", overhang: 0.1)
    == List.filled_by(210, square => Int(square))
  measuring.expect_writing(tab, written)
  measuring.expect_pictures(tab, folio.plots)
  measuring.expect_realm(tab, folio.plots)
  measuring.expect_gold(tab, written, folio.plots)
  expect squares_of(tab, ".print") == folio.prints
  expect folio.prints.size == 16 and tab.count(css(".seal")) > 0
}

test "a pond's water fills the square that was pressed, and the ink moves out of its way" {
  set_time_limit(120s)
  var folio = Chapter.garden.opening()
  tab = open_still(:garden, folio)
  use_tool(tab, "Pond", at(3, 7))
  folio.draw(at(3, 7), :pond)
  expect squares_of(tab, ".pictures .water, .pictures .bank", overhang: 0.1) == [at(3, 7), at(3, 7)]
  written = model.write(folio.words, folio.plots)
  measuring.expect_writing(tab, written)
}

test "the red lines are ruled where the writing has to stop" {
  tab = open_tab("/")
  inside = grid.all_squares().filter(square => not grid.is_margin(square))
  (first, last) = (model.area_of(inside[0]), model.area_of(inside[inside.size - 1]))
  uprights = [first.left, last.right].map(x => "M{x.to_fixed(0)} 0 V600")
  levels = [first.top, last.bottom].map(y => "M0 {y.to_fixed(0)} H560")
  expect tab.attribute(css(".rule.margin"), "d") == (uprights + levels).join(" ")
}
