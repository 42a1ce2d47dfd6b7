import test_tabs { css, open_tab }

with test_tabs

test "the first leaf has all of its words" {
  tab = open_tab("/")
  expect tab.count(css("[data-word]")) == 63
}

test "the scribe's doodles are joined up" {
  tab = open_tab("/")
  expect tab.count(css("[data-vine]")) == 10 and tab.count(css("[data-vine=end]")) == 3
  expect tab.attribute(css("[data-vine=fork]"), "transform") == "translate(60 140) rotate(90)"

  // Six squares of tower make three towers, and the road has planks at each end.
  expect [".roof", ".door", ".wall", ".planks"].map(part => tab.count(css(".leaf {part}")))
    == [3, 3, 6, 2]
}
