import random
import test_tabs { BrowserTab, becomes_true, css, open_tab, wait }
import ./chronicle { Chapter }
import ./grid { Square }
import ./support/acting { turn_page, use_tool }
import ./support/choosing { one_of }
import ./support/opening { open_page }
import ./support/reading { button, described, drawn, has_picture, marked, page }
import ./support/squares { at }
import ./support/storing { store_prints, stored_leaf }

with test_tabs

const not_yet = "Your work couldn't be saved. Storage may be full. Trying again every ten seconds."
const not_until_reloaded = "Your work couldn't be saved. This tab can't save until it's reloaded, and reloading loses the unsaved work."

// It's what a screen reader is told, too.
fn warning(tab: BrowserTab) -> Text { tab.texts(css("[role=alert]")).join(" ") }

fn dismiss_notices(tab: BrowserTab) {
  while tab.count(css("[role=alert] button")) > 0 { tab.click(css("[role=alert] button")) }
}

test "a warning stays while pictures or prints are unsaved, and goes when they've been saved" {
  set_time_limit(120s)
  (tool, first, mark) = each(("Vine", 1, "vine"), ("Saucer", 7, "print"))
  tab = open_page(:war)
  squares = tab.bounding_boxes(css(".board button"))
  tab.set_storage_full(true)
  for column in [first, first + 1] {
    use_tool(tab, tool, at(1, column))
    wait(2s)
    dismiss_notices(tab)
    expect warning(tab) == not_yet and tab.bounding_boxes(css(".board button")) == squares
  }

  tab.set_storage_full(false)
  wait(10s)
  expect warning(tab) == "" and tab.bounding_boxes(css(".board button")) == squares
  tab.reload()
  expect drawn(tab, mark) == 2
}

test "if a save fails, the scribe is told, and the work goes in with the next one" {
  set_time_limit(120s)
  tab = open_tab("/")
  tab.set_storage_full(true)
  use_tool(tab, "Tower", at(8, 8))
  expect tab.has_text(css("[role=alert]"), "couldn't be saved")
  use_tool(tab, "Tower", at(1, 1))
  turn_page(tab, :war)
  tab.set_storage_full(false)
  turn_page(tab, :founding)
  tab.reload()
  expect drawn(tab, "tower") == 10
}

test "once there's room again, a failed save is made good without another press" {
  set_time_limit(120s)
  tab = open_tab("/")
  tab.set_storage_full(true)
  use_tool(tab, "Tower", at(8, 8))
  wait(each(0s, 30s))
  tab.set_storage_full(false)
  wait(90s)
  tab.reload()
  expect drawn(tab, "tower") == 9
}

test "a tab that can't save until it's reloaded says so, through further strokes" {
  set_time_limit(120s)
  (first, second) = (open_page(:war), open_tab("/"))
  first.set_storage_full(true)
  use_tool(first, "Vine", at(1, 1))
  first.set_storage_full(false)
  turn_page(second, :damp)
  wait(10s)
  for (tool, column) in [("Vine", 2), ("Knife", 2), ("Knife", 1), ("Vine", 3)] {
    dismiss_notices(first)
    expect warning(first) == not_until_reloaded and warning(second) == ""
    use_tool(first, tool, at(1, column))
  }

  expect warning(first) == not_until_reloaded
  first.reload()
  use_tool(first, "Vine", at(1, 1))
  expect warning(first) == ""
}

test "a step that couldn't be saved still outlasts a turn of the leaf, and a new print" {
  set_time_limit(120s)
  tab = open_tab("/")
  tab.set_storage_full(true)
  use_tool(tab, "Knife", at(15, 1))
  turn_page(tab, :war)
  tab.set_storage_full(false)
  store_prints(tab, :founding, [at(1, 8)])
  for target in [page(:founding), "Undo"] { tab.click(target) }
  expect has_picture(tab, "tower", at(15, 1)) and drawn(tab, "print") == 1
}

test "a step that couldn't be saved doesn't wipe out what another tab has drawn since" {
  set_time_limit(120s)
  (first, second) = (open_tab("/"), open_tab("/"))
  first.set_storage_full(true)
  use_tool(first, "Tower", at(15, 14))
  first.set_storage_full(false)
  use_tool(second, "Vine", at(15, 13))
  for target in ["Undo", "Redo"] { first.click(target) }
  expect first.has_text(css("[role=alert]"), "couldn't be saved")
  first.reload()
  for tab in [first, second] { expect has_picture(tab, "vine", at(15, 13)) }
}

test "such a tab follows the other again if all its unsaved work is taken back" {
  set_time_limit(120s)
  (first, second) = (open_page(:war), open_tab("/"))
  use_tool(first, "Vine", at(1, 1))
  first.set_storage_full(true)
  use_tool(first, "Vine", at(1, 2))
  first.set_storage_full(false)
  use_tool(second, "Vine", at(1, 3))
  expect warning(first) == not_until_reloaded
  first.click("Undo")
  expect warning(first) == "" and shown(first).vines == [at(1, 1), at(1, 3)]
  use_tool(first, "Vine", at(1, 4))
  expect shown(second).vines == [at(1, 1), at(1, 3), at(1, 4)]
}

test "a tab whose print another tab's cat has overtaken says that it can't save prints" {
  set_time_limit(120s)
  tab = open_page(:war)
  tab.set_storage_full(true)
  use_tool(tab, "Saucer", at(1, 7))
  wait(2s)
  tab.set_storage_full(false)
  store_prints(tab, :war, [at(1, 4)], is_heard: each(true, false))
  wait(10s)
  use_tool(tab, "Vine", at(1, 1))
  expect warning(tab) == not_until_reloaded.replace("can't save", "can't save prints")
  tab.reload()
  expect drawn(tab, "vine") == 1 and marked(tab, "print") == [at(1, 4)]
}

// A test has no newer version, so full storage stands in for the slot's refusal to erase its work.
test "what a newer version has saved strands a tab that was open then, but not one opened since" {
  set_time_limit(120s)
  is_opened_since = each(false, true)
  tab = open_page(:war)
  tab.store(:local, "kingdom", `{"bookmark":"war","pictures":[],"prints":[],"dragons":3}`)
  if is_opened_since { tab.reload() }
  tab.set_storage_full(true)
  use_tool(tab, "Vine", at(1, 1))
  expect warning(tab) == if is_opened_since { not_yet } else { not_until_reloaded }
}

test "in any window and at any scroll, the warning is in sight, and covers and moves no square" {
  set_time_limit(120s)
  (width, height) = each((320, 640), (700, 300), (864, 600), (865, 600), (1366, 650), (1280, 800))
  tab = open_page(:war)
  tab.resize(width, height)
  tab.set_storage_full(true)
  tab.focus(button(at(1, 1)))
  at_first = tab.bounding_box(css(".board"))
  tab.press("enter")

  // This makes it as long as it gets.
  tab.store(:local, "kingdom", `{"bookmark":"damp"}`)
  expect warning(tab) == not_until_reloaded and tab.bounding_box(css(".board")) == at_first
  for target in [button(at(1, 1)), button(at(15, 1)), "Undo", "How to play"] {
    tab.focus(target)
    (board, parts) = (tab.bounding_box(css(".board")), tab.bounding_boxes(css(".unsaved, .flag")))
    expect not parts.any(it => it.overlaps(board))
    expect parts.any(it => 0.0 <= it.y and it.y + it.height <= F64(height))
  }

  tab.set_printing(true)
  expect not tab.is_visible(css(".unsaved, .flag"))
}

// These squares of the first row are bare on pages II and III, so vines are drawn just there.
const haunts = [at(1, 1), at(1, 2), at(1, 3), at(1, 4), at(1, 5)]

data Work { vines: List<Square>, prints: List<Square> }

fn open_chapter(tab: BrowserTab) -> Chapter {
  if tab.count(css("[aria-selected=true] [data-page=II]")) == 1 { :war } else { :damp }
}

fn shown(tab: BrowserTab) -> Work {
  Work {
    vines: haunts.filter(it => described(tab, it).contains("a vine")),
    prints: marked(tab, "print"),
  }
}

fn after_reload(tab: BrowserTab, chapter: Chapter) -> Work {
  folio = stored_leaf(tab, chapter)
  Work { vines: haunts.filter(it => folio.plots[it].shows(:vine)), prints: folio.prints }
}

fn act_at_random(tab: BrowserTab, edit rng: random.Rng) {
  match rng.below(12) {
    0 | 1 => tab.set_storage_full(true)
    2 => tab.set_storage_full(false)
    3 => turn_page(tab, one_of([Chapter.war, :damp], edit rng))
    4 => tab.press("ctrl+z")
    5 => tab.press("ctrl+shift+z")
    6 => wait(6s)
    7 => {
      use_tool(tab, "Saucer", at(1, 6 + rng.below(2)))
      wait(2s)
    }
    else => use_tool(tab, one_of(["Vine", "Knife"], edit rng), one_of(haunts[..3], edit rng))
  }

  dismiss_notices(tab)
}

test "whatever is done and whenever storage is full, there's a warning just when a reload would lose something" {
  set_time_limit(120s)
  var rng = random.new(each(0..3)), seen = Map<Chapter, Work>()
  tab = open_page(:war)
  for _ in 0..40 {
    act_at_random(tab, edit rng)
    seen[open_chapter(tab)] = shown(tab)
    would_lose = seen.any((chapter, work) => work != after_reload(tab, chapter))
    expect warning(tab) == if would_lose { not_yet } else { "" }
  }
}

test "with two tabs, unsaved work always has a warning, and in the end it's saved or said to be past saving" {
  set_time_limit(120s)
  var rng = random.new(each(0..3))
  tabs = [open_page(:war), open_tab("/")]
  for _ in 0..25 {
    act_at_random(tabs[rng.below(2)], edit rng)
    for tab in tabs {
      expect shown(tab) == after_reload(tab, open_chapter(tab)) or warning(tab) != ""
    }
  }

  for tab in tabs { tab.set_storage_full(false) }
  wait(20s)
  for i, tab in tabs {
    // A new vine and a new print show whether it can really save.
    said = warning(tab)
    use_tool(tab, "Vine", haunts[3 + i])
    use_tool(tab, "Saucer", at(1, 8 + i))
    expect becomes_true(30s, () => tab.count(css("[data-saucer]")) == 0)
    expect said == "" or said.contains("until it's reloaded")
    expect (said == "") == (shown(tab) == after_reload(tab, open_chapter(tab)))
  }
}
