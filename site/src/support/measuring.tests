// Measures where Chromium has really put things, after every transform and style, and holds that
// against the plain model.
import test_tabs { BrowserTab, css }
import ../chronicle
import ../hand
import ../plot { Plot, Subject }
import ./ink
import ./model { Area, Written, area_of }
import ./reading { described, gold_shown }

// They're measured against the squares that a player presses, in the drawing's units.
pub fn areas(tab: BrowserTab, selector: Str) -> List<Area> {
  if tab.count(css(selector)) == 0 { return [] }
  board = tab.bounding_box(css(".board"))
  (across, down) = (560.0 / board.width, 600.0 / board.height)
  tab.bounding_boxes(css(selector)).map(box => {
    (left, top) = ((box.x - board.x) * across, (box.y - board.y) * down)
    Area { left, top, right: left + box.width * across, bottom: top + box.height * down }
  })
}

fn grown(area: Area, by: F64) -> Area {
  Area {
    left: area.left - by,
    top: area.top - by,
    right: area.right + by,
    bottom: area.bottom + by,
  }
}

// The square that each match is in. None may stick out of it by more than `overhang`.
pub fn squares_of(tab: BrowserTab, selector: Str, overhang: F64 = 0.0) -> List<Int> {
  areas(tab, selector).map(area => {
    x = ((area.left + area.right) / 80.0).floor().to_int_clamped(0, 13)
    y = ((area.top + area.bottom) / 80.0).floor().to_int_clamped(0, 14)
    expect grown(area_of(y * 14 + x), overhang).holds(area)
    y * 14 + x
  })
}

pub fn expect_writing(tab: BrowserTab, writing: [Written]) {
  expect areas(tab, ".initial, .letter").map(it => model.initial.holds(it)) == [true, true]
  reported = areas(tab, ".pictures .pen")
  expect reported.size == writing.size
  for i, written in writing {
    inked = ink.within(reported[i], hand.path(written.word.text))

    // It's clear of its neighbors, and hasn't been shrunk to make it so.
    expect written.area.holds(grown(inked, 1.0))
    expect grown(inked, 15.0).holds(written.area)
  }
}

table drawing_of(subject: Subject) -> Str {
  :vine   => ".vine .stem"
  :tower  => ".tower"
  :pond   => "[data-pond]"
  :road   => ".road"
  :island => "[data-island]"
}

pub fn expect_pictures(tab: BrowserTab, plots: [Plot]) {
  for subject in Subject.all {
    // A pennant peeps over the edge.
    expect squares_of(tab, ".pictures {drawing_of(subject)}", overhang: 3.0)
      == List.filled_by(210, square => Int(square)).filter(square => plots[square].shows(subject))
  }
}

// No mark leaves its square, so none can hide a word.
pub fn expect_realm(tab: BrowserTab, plots: [Plot]) {
  realm = model.realm(plots)
  expect squares_of(tab, ".pictures .banner") == realm
  expect squares_of(tab, ".pictures .crown") == realm.filter(square => plots[square].is_crowned)
  expect tab.count(css(".board [aria-label*='in the realm']")) == realm.size
  expect realm.all(square => described(tab, square).contains("in the realm"))
}

pub fn expect_gold(tab: BrowserTab, writing: [Written], plots: [Plot]) {
  accounts = model.accounts(writing, plots)
  earned = List.filled_by(210, square => accounts.sum(given => given[square]))
  gilded = List.filled_by(210, square => Int(square)).filter(square => earned[square] > 0)
  for part in [".ground", ".seal", ".seal + text"] {
    expect squares_of(tab, part, overhang: 2.0) == gilded
  }

  expect tab.texts(css(".seal + text")) == gilded.map(square => "{earned[square]}")
  expect gold_shown(tab) == earned.sum()

  givers = List
    .filled_by(writing.size, i => (writing[i], accounts[i].sum()))
    .filter(((_, given)) => given > 0)
  expect tab.texts(css(".ledger .giving"))
    == givers.map(((it, given)) => "{chronicle.bare(it.word.text)} {given}")
  underlines = areas(tab, ".underline")
  expect underlines.size == givers.size
  for i, (written, _) in givers { expect written.area.holds(underlines[i]) }
}
