import test_tabs { BrowserTab, open_tab, wait }
import ./chronicle { Chapter }
import ./support/acting { scrape_page, turn_page, use_tool }
import ./support/reading { button, drawn, gold_shown, has_picture, page }
import ./support/squares { at }
import ./support/storing { store_book, stored_book }

with test_tabs

test "each leaf keeps its steps while another is looked at or drawn on" {
  set_time_limit(120s)
  tab = open_tab("/")
  use_tool(tab, "Knife", at(15, 1))
  turn_page(tab, :war)
  expect tab.is_disabled("Undo")
  turn_page(tab, :founding)
  expect tab.is_enabled("Undo") and not has_picture(tab, "tower", at(15, 1))
  tab.click("Undo")
  expect has_picture(tab, "tower", at(15, 1))
  turn_page(tab, :war)
  use_tool(tab, "Pond", at(1, 1))
  turn_page(tab, :founding)
  tab.click("Redo")
  expect not has_picture(tab, "tower", at(15, 1))
  turn_page(tab, :war)
  expect has_picture(tab, "pond", at(1, 1))
}

test "a stroke that's refused or changes nothing isn't a step to undo" {
  tab = open_tab("/")
  use_tool(tab, "Vine", at(4, 3))
  use_tool(tab, "Vine", at(4, 3))
  use_tool(tab, "Vine", at(3, 3))
  expect gold_shown(tab) == 0
  tab.click("Undo")
  expect gold_shown(tab) == 1 and tab.is_disabled("Undo")
}

test "starting afresh can be undone after a turn of the leaf, but no step outlasts a reload" {
  set_time_limit(120s)
  tab = open_tab("/")
  use_tool(tab, "Vine", at(8, 11))
  expect gold_shown(tab) == 3
  scrape_page(tab)
  expect gold_shown(tab) == 1
  for target in [page(:damp), page(:founding), "Undo"] { tab.click(target) }
  expect has_picture(tab, "vine", at(8, 11)) and gold_shown(tab) == 3
  tab.reload()
  expect has_picture(tab, "vine", at(8, 11))
  for chapter in Chapter.all {
    turn_page(tab, chapter)
    expect tab.is_disabled("Undo") and tab.is_disabled("Redo")
  }
}

test "starting afresh can be undone, even if it's pressed twice" {
  tab = open_tab("/")
  use_tool(tab, "Tower", at(8, 8))
  for _ in 0..2 { scrape_page(tab) }
  expect drawn(tab, "tower") == 8
  tab.click("Undo")
  tab.reload()
  expect drawn(tab, "tower") == 9
}

test "one stray press of “Start afresh” doesn't cost a kingdom" {
  tab = open_tab("/")
  use_tool(tab, "Tower", at(8, 8))
  tab.click("Start afresh")
  tab.press("escape")
  if each(true, false) { tab.reload() } else { turn_page(tab, :war) }
  turn_page(tab, :founding)
  expect drawn(tab, "tower") == 9
}

test "the warning before starting afresh names just what would lose the work" {
  tab = open_tab("/")
  tab.click("Start afresh")
  expect tab.is_visible(
    "Undo can bring your work back, until you reload or close this tab, or change this page's pictures in another."
  )
}

// It has drawn a tower on the first leaf, and a pond on the second, which is open.
fn tab_with_steps_on_two_pages() -> BrowserTab {
  tab = open_tab("/")
  use_tool(tab, "Tower", at(15, 14))
  turn_page(tab, :war)
  use_tool(tab, "Pond", at(1, 1))
  tab
}

test "when another tab draws on a closed leaf, just that leaf's steps are forgotten" {
  set_time_limit(120s)
  (first, second) = (tab_with_steps_on_two_pages(), open_tab("/"))
  turn_page(second, :founding)
  use_tool(second, "Vine", at(15, 13))
  first.click("Undo")
  expect not has_picture(first, "pond", at(1, 1))
  turn_page(first, :founding)
  expect first.is_disabled("Undo")
    and has_picture(first, "tower", at(15, 14))
    and has_picture(first, "vine", at(15, 13))
}

test "another tab's cat costs no steps, and Undo leaves her prints" {
  set_time_limit(120s)
  (first, second) = (tab_with_steps_on_two_pages(), open_tab("/"))
  turn_page(second, :founding)
  second.click("Call the cat")
  wait(1.5s)
  turn_page(first, :founding)
  expect drawn(first, "print") == 2
  first.click("Undo")
  expect not has_picture(first, "tower", at(15, 14))
  for tab in [first, second] { expect drawn(tab, "print") == 2 }
}

test "a closed leaf's steps are forgotten even if the other tab takes its stroke back" {
  set_time_limit(120s)
  (first, second) = (tab_with_steps_on_two_pages(), open_tab("/"))
  for target in [page(:founding), button(at(15, 13)), "Undo"] { second.click(target) }
  turn_page(first, :founding)
  expect first.is_disabled("Undo") and has_picture(first, "tower", at(15, 14))
}

test "a tab that slept through a change to one leaf forgets just that leaf's steps" {
  set_time_limit(120s)
  changed = each(Chapter.founding, Chapter.war)
  tab = tab_with_steps_on_two_pages()
  var saved = stored_book(tab)
  saved.pictures[changed][at(1, 14)].feature = :vine
  store_book(tab, saved, is_heard: false)
  for chapter in [Chapter.founding, :war] {
    turn_page(tab, chapter)
    expect tab.is_disabled("Undo") == (chapter == changed)
    tab.press("ctrl+z")
    expect has_picture(tab, "vine", at(1, 14)) == (chapter == changed)
  }
}
