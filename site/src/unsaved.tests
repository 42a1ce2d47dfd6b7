import test_tabs { BrowserTab, css, open_tab, wait }
import ./reading { drawn, page, use_tool }

with test_tabs

const not_yet = "Your work couldn't be saved. Storage may be full. Trying again every ten seconds."
const not_until_reloaded = "Your work couldn't be saved. This tab can't save until it's reloaded, and reloading loses the unsaved work."

// It's what a screen reader is told, too.
fn warning(tab: BrowserTab) -> Text { tab.texts(css("[role=alert]")).join(" ") }

fn dismiss_notices(tab: BrowserTab) {
  while tab.count(css("[role=alert] button")) > 0 { tab.click(css("[role=alert] button")) }
}

fn open_second_page() -> BrowserTab {
  tab = open_tab("/")
  tab.click(page("II"))
  tab
}

test "a warning stays while pictures or prints are unsaved, and goes when they've been saved" {
  set_time_limit(120s)
  (tool, first, mark) = each(("Vine", 0, "vine"), ("Saucer", 6, "print"))
  tab = open_second_page()
  squares = tab.bounding_boxes(css(".board button"))
  tab.set_storage_full(true)
  for x in [first, first + 1] {
    use_tool(tab, tool, x, 0)
    wait(2s)
    dismiss_notices(tab)
    expect warning(tab) == not_yet and tab.bounding_boxes(css(".board button")) == squares
  }

  tab.set_storage_full(false)
  wait(10s)
  expect warning(tab) == "" and tab.bounding_boxes(css(".board button")) == squares
  tab.reload()
  expect drawn(tab, mark) == 2
}

test "a tab that can't save until it's reloaded says so, through further strokes" {
  set_time_limit(120s)
  (first, second) = (open_second_page(), open_tab("/"))
  first.set_storage_full(true)
  use_tool(first, "Vine", 0, 0)
  first.set_storage_full(false)
  second.click(page("III"))
  wait(10s)
  for (tool, x) in [("Vine", 1), ("Knife", 1), ("Knife", 0), ("Vine", 2)] {
    dismiss_notices(first)
    expect warning(first) == not_until_reloaded and warning(second) == ""
    use_tool(first, tool, x, 0)
  }

  expect warning(first) == not_until_reloaded
  first.reload()
  use_tool(first, "Vine", 0, 0)
  expect warning(first) == ""
}
