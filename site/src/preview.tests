import test_tabs { css, open_tab }
import ./support/acting { press_square, turn_page }
import ./support/opening { open_touch_screen }
import ./support/reading { button, drawn, gold_shown, remark }
import ./support/squares { at }

with test_tabs

test "pointing at a square foretells the gold, and changes nothing" {
  tab = open_tab("/")
  tab.hover(button(at(8, 8)))
  expect tab.texts(css(".tag")) == ["+1 gold"]
  tab.hover(button(at(4, 11)))
  expect tab.texts(css(".tag")) == ["−1 gold"] and gold_shown(tab) == 1

  // The word “tower” would begin the next line.
  expect tab.count(css(".landing[data-names=tower][x='80'][y='165']")) == 1
  tab.hover(button(at(3, 3)))
  expect tab.texts(css(".tag")) == ["not here"]
  tab.hover("Hint")
  expect tab.count(css(".cursor")) == 0
}

test "the squares of the words that name the tool are tinted" {
  tab = open_tab("/")
  tab.click("Island")
  expect tab.count(css(".wash")) == 3
  expect tab.count(css(".wash[transform='translate(340 420)']")) == 1
  tab.click("Knife")
  expect tab.count(css(".wash")) == 0
}

test "a hint picks up the tool, and points to a square that earns gold" {
  tab = open_tab("/")
  tab.click("Knife")
  tab.click("Hint")

  // This square is both under “vine” and after “ivy”.
  expect remark(tab) == "Row 8, column 11: try the vine."
  expect tab.texts(css(".tag")) == ["+2 gold"]
  press_square(tab, at(8, 11))
  expect gold_shown(tab) == 3
}

test "scrolling with a finger leaves no sketch over the words" {
  set_time_limit(120s)
  tab = open_touch_screen(width: 360, height: 640)
  tab.finger_down(button(at(9, 6)), 10.0, 10.0)
  tab.finger_move(button(at(9, 6)), 10.0, -60.0)
  tab.finger_up()
  expect tab.count(css(".cursor")) == 0 and drawn(tab, "tower") == 8
}

test "however a touch ends, with whatever tool, only a refusal still shows afterward" {
  set_time_limit(120s)
  ending = each("lift", "slide", "cancel")
  tab = open_touch_screen(width: 360, height: 640)
  turn_page(tab, :damp)

  // These are a word, a tower on an island, bare vellum, and twice the initial.
  for (tool, square) in [
    ("v", at(6, 6)), ("k", at(2, 14)), ("p", at(6, 1)), ("t", at(3, 3)), ("s", at(3, 3)),
  ] {
    tab.press(tool)
    tab.finger_down(button(square), 10.0, 10.0)
    expect tab.count(css(".tracing, .cross")) == 1
    if ending == "slide" { tab.finger_move(button(square), 10.0, 70.0) }
    if ending == "cancel" { tab.cancel_touch() } else { tab.finger_up() }
    expect tab.count(css(".tracing, .landing")) == 0
    expect tab.texts(css(".tag")).join("")
      == if ending == "lift" and square == at(3, 3) { "not here" } else { "" }
  }
}
