import json
import random
import test_tabs { BrowserTab, css, open_tab }
import ./model
import ./plot { Plot, Subject }
import ./reading { drawn }

// A plain model of the desk. `versions` has the open leaf's pictures after each stroke.
data Sitting {
  open: Chapter,
  leaves: List<List<Plot>>,
  versions: List<List<Plot>> = [],
  now: Int = 0,
}

fn Sitting.reopen(edit self, wanted: Chapter) {
  @open = wanted
  @versions = [@leaves[Int(wanted)]]
  @now = 0
}

fn Sitting.go_to(edit self, version: Int) {
  @now = version.clamp(0, @versions.size - 1)
  @leaves[Int(@open)] = @versions[@now]
}

fn Sitting.change(edit self, plots: List<Plot>) {
  if plots == @versions[@now] { return }
  @versions.truncate(@now + 1)
  @versions.push(plots)
  @go_to(@now + 1)
}

fn expect_shown(tab: BrowserTab, sitting: Sitting) {
  plots = sitting.versions[sitting.now]
  for subject in Subject.all {
    expect drawn(tab, subject.name) == plots.count(it => it.shows(subject))
  }

  writing = model.write(sitting.open.opening().words, plots) else panic("the words don't fit")
  var total = 0
  for square, picture in plots {
    total += writing.sum(it => model.leaves(it, square, picture))
  }

  expect tab.texts(css(".total")) == ["{total}"]
  expect tab.is_enabled("Undo") == (sitting.now > 0)
  expect tab.is_enabled("Redo") == (sitting.now < sitting.versions.size - 1)
}

// They're few, so that strokes meet: the initial, two in the margin, and three among the words.
const haunts = [16, 54, 71, 22, 44, 105]

test "a long sitting of strokes, undos and reloads agrees with a plain model" with test_tabs {
  set_time_limit(120s)
  var rng = random.new(each(0..3))
  var sitting = Sitting { open: :founding, leaves: Chapter.all.map(it => it.opening().plots) }
  sitting.reopen(:founding)
  tab = open_tab("/")
  for _ in 0..60 {
    match rng.below(16) {
      0 => {
        tab.reload()
        sitting.reopen(sitting.open)
      }
      1 => {
        wanted = Chapter.all[rng.below(2)]
        tab.click("Page {wanted.numeral}")
        if wanted != sitting.open { sitting.reopen(wanted) }
      }
      2 => {
        reading.scrape_page(tab)
        sitting.change(sitting.open.opening().plots)
      }
      3..=5 => {
        tab.press("ctrl+z")
        sitting.go_to(sitting.now - 1)
      }
      6..=8 => {
        tab.press("ctrl+shift+z")
        sitting.go_to(sitting.now + 1)
      }
      else => {
        (chosen, square) = (Tool.all[rng.below(6)], haunts[rng.below(6)])
        reading.use_tool(tab, chosen.label, square % 14, square / 14)
        words = sitting.open.opening().words
        after = model.press(words, sitting.versions[sitting.now], [], square, chosen.subject)
        if after is some(plots) { sitting.change(plots) }
      }
    }

    expect_shown(tab, sitting)
  }
}

test "every tool draws in every row and every column" with test_tabs {
  set_time_limit(120s)
  subject = each(Subject.all)

  // This path goes around the initial, and the cat has been all along it.
  path: List<Square> = List.filled_by(15, y => y * 14 + (y + 8) % 14)
  var book = Book {}
  book.pictures[:founding] = plot.blank_page()
  book.prints[:founding] = path
  tab = test_tabs.open_blank_tab()
  tab.store(:local, "kingdom", json.encode(book))
  tab.visit("/")
  tab.click(Tool.all[Int(subject)].label)
  for square in path {
    tab.click(css("#square-{square}"))
    expect tab.name_of(css("#square-{square}")).contains(": {subject.with_article}")
  }

  expect drawn(tab, subject.name) == 15
  tab.click("Knife")
  for square in path { tab.click(css("#square-{square}")) }
  expect drawn(tab, subject.name) == 0
}
