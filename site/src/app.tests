import test_tabs { open_tab, wait }
import ./support/acting { use_tool }
import ./support/reading { described, gold_shown, remark, sworn }
import ./support/squares { at }

with test_tabs

test "the first moves in README.md work as they're shown" {
  set_time_limit(120s)
  tab = open_tab("/")
  expect gold_shown(tab) == 1
  for (tool, square, leaves, said) in [
    ("Tower", at(8, 8), 2, "That earns 1 leaf of gold."),
    ("Snail road", at(6, 2), 3, "That earns 1 leaf of gold."),
    ("Crown", at(3, 13), 4, "That earns 1 leaf of gold."),
    ("Vine", at(4, 3), 1, "That parts a picture from its word, and costs 3 leaves of gold."),
  ] {
    use_tool(tab, tool, square)
    expect gold_shown(tab) == leaves and remark(tab) == said
  }

  tab.click("Undo")
  expect gold_shown(tab) == 4 and remark(tab) == "Undone." and sworn(tab) == ["tower 2"]
  use_tool(tab, "Saucer", at(1, 9))
  expect remark(tab) == "Row 1, column 9: a saucer of milk. Here comes the cat."
  wait(2s)
  expect remark(tab)
    == "The cat drinks the milk, leaves a print at row 1, column 9, and jumps down."
  use_tool(tab, "Island", at(1, 9))
  expect gold_shown(tab) == 4 and described(tab, at(1, 9)) == "Row 1, column 9: an island"
}

test "clicking at random breaks nothing" {
  set_time_limit(120s)
  open_tab("/").run_random_steps(80)
}
