// Long sittings of everything that changes the open leaf, in one tab and in two.
import random
import test_tabs { BrowserTab, open_tab }
import ./book { Tracks }
import ./plot { Plot, Subject }
import ./tools { Tool }
import ./support/acting { scrape_page, turn_page, use_tool }
import ./support/choosing { one_of }
import ./support/model
import ./support/reading { drawn, gold_shown, marked }
import ./support/squares { at }
import ./support/storing { stored_book }

// A leaf's pictures after each stroke that one tab remembers.
data Versions { all: List<List<Plot>>, now: Int = 0 }

data Seat { open: Chapter, versions: List<Versions> }

// A plain model of the book, with a seat for each tab that has it open.
data Sitting { bookmark: Chapter, pictures: List<List<Plot>>, seats: List<Seat> = [] }

fn Sitting.new_seat(self) -> Seat {
  Seat { open: @bookmark, versions: @pictures.map(plots => Versions { all: [plots] }) }
}

fn Sitting.turn(edit self, who: Int, wanted: Chapter) {
  if wanted != @seats[who].open { @bookmark = wanted }
  @seats[who].open = wanted
}

fn Sitting.step(edit self, who: Int, by: Int) {
  leaf = Int(@seats[who].open)
  edit versions = @seats[who].versions[leaf]
  plots = copy versions.all.get(versions.now + by) else return
  versions.now += by
  @pictures[leaf] = plots
  for other in 0..@seats.size {
    if other != who { @seats[other].versions[leaf] = Versions { all: [plots] } }
  }
}

fn Sitting.change(edit self, who: Int, plots: List<Plot>) {
  leaf = Int(@seats[who].open)
  if plots == @pictures[leaf] { return }
  edit versions = @seats[who].versions[leaf]
  versions.all.truncate(versions.now + 1)
  versions.all.push(plots)
  @step(who, 1)
}

fn expect_saved(tab: BrowserTab, sitting: Sitting) {
  kept = stored_book(tab)
  for i, leaf in Chapter.all {
    expect kept.open_at(leaf, Tracks {}).plots == sitting.pictures[i]
  }
}

fn expect_shown(tab: BrowserTab, seat: Seat) {
  versions = seat.versions[Int(seat.open)]
  plots = versions.all[versions.now]
  for subject in Subject.all {
    expect drawn(tab, subject.name) == plots.count(it => it.shows(subject))
  }

  expect marked(tab, "crown") == grid.all_squares().filter(it => plots[it].is_crowned)

  writing = model.write(seat.open.opening().words, plots)
  total = model.accounts(writing, plots).sum(given => given.sum())
  expect gold_shown(tab) == total
  expect tab.is_enabled("Undo") == (versions.now > 0)
  expect tab.is_enabled("Redo") == (versions.now < versions.all.size - 1)
}

// They're few, so that strokes meet: the initial, two in the margin, and three among the words.
const haunts = [at(2, 3), at(4, 13), at(6, 2), at(2, 9), at(4, 3), at(8, 8)]

fn act_at_random(tab: BrowserTab, who: Int, edit sitting: Sitting, edit rng: random.Rng) {
  open = sitting.seats[who].open
  match rng.below(19) {
    0 => {
      tab.reload()
      sitting.seats[who] = sitting.new_seat()
    }
    1 | 16..=18 => {
      wanted = one_of([Chapter.founding, :war], edit rng)
      turn_page(tab, wanted)
      sitting.turn(who, wanted)
    }
    2 => {
      scrape_page(tab)
      sitting.change(who, open.opening().plots)
    }
    3..=5 => {
      tab.press("ctrl+z")
      sitting.step(who, -1)
    }
    6..=8 => {
      tab.press("ctrl+shift+z")
      sitting.step(who, 1)
    }
    else => {
      (chosen, square) = (one_of(Tool.all, edit rng), one_of(haunts, edit rng))
      use_tool(tab, chosen.label, square)
      words = open.opening().words
      after = model.press(words, sitting.pictures[Int(open)], [], square, chosen)
      if after is some(plots) { sitting.change(who, plots) }
    }
  }
}

test "a long sitting of strokes, undos and reloads agrees with a plain model" with test_tabs {
  set_time_limit(120s)
  tabs = List.filled_by(each(1, 2), _ => open_tab("/"))
  var rng = random.new(each(0..3)), who = 0
  var sitting = Sitting { bookmark: :founding, pictures: Chapter.all.map(it => it.opening().plots) }
  sitting.seats = List.filled(tabs.size, sitting.new_seat())
  for _ in 0..60 {
    // Each tab is used for a while, so that it has steps to keep or to lose.
    if rng.below(6) == 0 { who = (who + 1) % tabs.size }
    act_at_random(tabs[who], who, edit sitting, edit rng)
    expect_saved(tabs[who], sitting)
    for i, tab in tabs { expect_shown(tab, sitting.seats[i]) }
  }
}
