// Phones and fingers.
import test_tabs { css }
import ./tools { Tool }
import ./support/acting { turn_page }
import ./support/opening { open_touch_screen }
import ./support/reading { button, drawn, gold_shown }
import ./support/squares { at }
import ./support/watching { prints, saucer_at, watch }

with test_tabs

test "the page fits a phone, where a tap draws, and only the leaf is printed" {
  set_time_limit(120s)
  tab = open_touch_screen(width: 360, height: 740)
  expect not tab.overflows_horizontally(css("html"))
  tab.tap(button(at(8, 8)))
  expect gold_shown(tab) == 2 and tab.is_visible("Hint")
  tab.set_printing(true)
  expect tab.is_visible(css(".leaf")) and not tab.is_visible("Hint")
}

test "all the tools fit a phone, where a tap puts down the saucer" {
  set_time_limit(120s)
  tab = open_touch_screen(width: each(320, 390), height: 640)
  tools = tab.bounding_boxes(css(".tools button"))
  expect tools.size == Tool.all.size and not tab.overflows_horizontally(css("html"))
  for i, tool in tools {
    expect min(tool.width, tool.height) >= 44.0 and tool.y + tool.height <= 640.0
    expect not tab.overflows_horizontally(css(".tools button:nth-child({i + 1})"))
  }

  tab.tap("Saucer")
  tab.tap(button(at(1, 7)))
  expect saucer_at(tab) == at(1, 7) and tab.count(css(".cursor")) == 0
  expect watch(tab) == [at(1, 7)] and prints(tab) == [at(1, 7)]
}

test "scrolling with a finger leaves no sketch over the words" {
  set_time_limit(120s)
  tab = open_touch_screen(width: 360, height: 640)
  tab.finger_down(button(at(9, 6)), 10.0, 10.0)
  tab.finger_move(button(at(9, 6)), 10.0, -60.0)
  tab.finger_up()
  expect tab.count(css(".cursor")) == 0 and drawn(tab, "tower") == 8
}

test "however a touch ends, with whatever tool, only a refusal still shows afterward" {
  set_time_limit(120s)
  ending = each("lift", "slide", "cancel")
  tab = open_touch_screen(width: 360, height: 640)
  turn_page(tab, :damp)

  // These are a word, a tower on an island, bare vellum, and twice the initial.
  for (tool, square) in [
    ("v", at(6, 6)), ("k", at(2, 14)), ("p", at(6, 1)), ("t", at(3, 3)), ("s", at(3, 3)),
  ] {
    tab.press(tool)
    tab.finger_down(button(square), 10.0, 10.0)
    expect tab.count(css(".tracing, .cross")) == 1
    if ending == "slide" { tab.finger_move(button(square), 10.0, 70.0) }
    if ending == "cancel" { tab.cancel_touch() } else { tab.finger_up() }
    expect tab.count(css(".tracing, .landing")) == 0
    expect tab.texts(css(".tag")).join("")
      == if ending == "lift" and square == at(3, 3) { "not here" } else { "" }
  }
}
