import random
import test_tabs { BrowserTab, css, open_tab, wait }
import ./book { Book }
import ./chronicle { Chapter }
import ./geometry
import ./plot { Plots }
import ./tools { Tool }
import ./support/acting { press_square, turn_page }
import ./support/choosing { one_of }
import ./support/folios { crowned, doodled }
import ./support/model
import ./support/opening { open_still, open_touch_screen }
import ./support/reading { button, described, drawn, gold_shown, remark }
import ./support/squares { any_square, at, column_of, row_of }
import ./support/storing { store_book, store_prints, stored_book }

with test_tabs

fn follow_hint(tab: BrowserTab) {
  tab.press("h")
  tab.press("enter")
}

test "a hint picks up the tool, and points to a square that earns gold" {
  tab = open_tab("/")
  tab.click("Knife")
  tab.click("Hint")

  // This square is both under “vine” and after “ivy”.
  expect remark(tab) == "Row 8, column 11: try the vine."
  expect tab.texts(css(".tag")) == ["+2 gold"]
  press_square(tab, at(8, 11))
  expect gold_shown(tab) == 3
}

test "Enter draws where the hint is, and not where the focus was" {
  tab = open_tab("/")
  tab.focus(button(at(15, 13)))
  follow_hint(tab)
  expect described(tab, at(8, 11)) == "Row 8, column 11: a vine, 2 leaves of gold"
  expect described(tab, at(15, 13)) == "Row 15, column 13: blank"
  expect gold_shown(tab) == 3
  follow_hint(tab)
  expect described(tab, at(7, 10)).starts_with("Row 7, column 10: a vine")
  expect gold_shown(tab) == 5
}

test "the Hint button draws nothing, and the arrow keys go on from its square" {
  tab = open_tab("/")
  tab.press_in("Hint", "enter")
  expect drawn(tab, "vine") == 10 and gold_shown(tab) == 1 and tab.is_disabled("Undo")
  expect tab.is_focused(button(at(8, 11)))
  tab.press("right")
  expect tab.is_focused(button(at(8, 12)))
}

test "a hint may offer the crown" {
  set_time_limit(120s)
  tab = open_tab("/")
  for _ in 0..3 { follow_hint(tab) }
  tab.press("h")
  expect remark(tab) == "Row 3, column 12: try the crown."
  expect_enter_to_follow_sketch(tab, :founding, [])
}

test "when the hints run out, the focus stays where it was" {
  set_time_limit(120s)
  tab = open_tab("/")
  for _ in 0..16 { follow_hint(tab) }
  expect gold_shown(tab) == 19 and tab.is_focused(button(at(10, 9)))
  expect described(tab, at(10, 9)).starts_with("Row 10, column 9: a pond")
  for (target, key) in [(button(at(10, 9)), "h"), (button(at(1, 1)), "h"), ("Hint", "enter")] {
    tab.press_in(target, key)
    expect remark(tab).starts_with("No single stroke earns more.") and tab.is_focused(target)
  }
}

type Asking = by_key | by_click | by_enter | by_space | by_held_enter

fn ask(tab: BrowserTab, asking: Asking) {
  match asking {
    :by_key => tab.press("h")
    :by_click => tab.click("Hint")
    :by_enter => tab.press_in("Hint", "enter")
    :by_space => tab.press_in("Hint", "space")
    :by_held_enter => {
      tab.focus("Hint")
      tab.key_down("enter")
      tab.key_repeat("enter")
      tab.key_up("enter")
    }
  }
}

fn saved_pictures(tab: BrowserTab, chapter: Chapter) -> Plots {
  stored_book(tab).pictures.get(chapter) else panic("the leaf isn't saved")
}

fn gold_promised(tab: BrowserTab) -> Int {
  tab.texts(css(".tag")).join("").replace(" gold", "").to_int() else panic("it has no number")
}

// Reads the sketch off the page, and holds Enter to its square, its picture and its gold.
fn expect_enter_to_follow_sketch(tab: BrowserTab, chapter: Chapter, prints: [Int]) {
  placed = tab.attribute(css(".cursor"), "transform")
  sketched = grid.all_squares().first_where(it => geometry.placed(it) == placed)
    else panic("the sketch is in no square")
  tool = Tool.all.first_where(it => tab.has_text(css(".tools [aria-pressed=true]"), it.label))
    else panic("no tool is picked up")
  expect remark(tab)
    == "Row {row_of(sketched)}, column {column_of(sketched)}: try the {tool.label.lower_ascii()}."
  (before, total) = (saved_pictures(tab, chapter), gold_shown(tab))
  promised = gold_promised(tab)

  tab.press("enter")
  expect model.press(chapter.opening().words, before, prints, sketched, tool)
    == saved_pictures(tab, chapter)
  expect promised > 0 and gold_shown(tab) == total + promised
}

test "however a hint is asked for, it draws nothing, and Enter does just what it sketched" {
  set_time_limit(120s)
  asking = each(Asking.all)
  var rng = random.new(Int(asking)), saved = Book {}
  tab = open_tab("/")
  for chapter in Chapter.all {
    turn_page(tab, chapter)
    tab.click(one_of(Tool.all, edit rng).label)
    if rng.below(3) > 0 { tab.focus(button(any_square(edit rng))) }
    if rng.below(3) > 0 { tab.hover(button(any_square(edit rng))) }

    // Another tab has been doodling, and this one may not have heard.
    var folio = doodled(chapter, 4 + rng.below(8))
    if rng.below(2) == 0 { folio = crowned(folio) }
    saved.pictures[chapter] = folio.plots
    is_heard = rng.below(2) == 0
    store_book(tab, saved, is_heard: is_heard)
    store_prints(tab, chapter, folio.prints, is_heard: is_heard)
    for _ in 0..=rng.below(2) { ask(tab, asking) }
    expect saved_pictures(tab, chapter) == folio.plots
    expect_enter_to_follow_sketch(tab, chapter, folio.prints)
  }
}

test "a hint's sketch stays put when the leaf scrolls under a mouse that's at rest" {
  set_time_limit(120s)
  asking = each(Asking.by_key, Asking.by_click)
  tab = open_still(:founding, Chapter.founding.opening())
  tab.resize(700, 300)
  tab.hover("Hint")
  if asking == :by_key { tab.hover(button(at(15, 7))) }
  ask(tab, asking)
  wait(1s)
  expect 0.0 <= tab.bounding_box(button(at(8, 11))).y < 300.0
  expect_enter_to_follow_sketch(tab, :founding, [])
}

test "after a hint, the mouse or a finger takes the sketch back as soon as it's used" {
  set_time_limit(120s)
  tab = open_touch_screen()
  tab.click("Hint")
  if each(true, false) {
    tab.hover(button(at(8, 8)))
  } else {
    tab.finger_down(button(at(8, 8)), 10.0, 10.0)
  }

  expect tab.attribute(css(".cursor"), "transform") == "translate(300 300)"
}
