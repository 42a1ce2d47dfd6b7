import test_tabs { BrowserTab, css, open_tab, wait }
import ./chronicle { Chapter }
import ./plot { Plot }
import ./support/acting { press_square, turn_page, use_tool }
import ./support/folios { doodled }
import ./support/measuring { squares_of }
import ./support/model
import ./support/opening { open_chartered, open_page, open_still }
import ./support/reading { button, described, drawn, position, remark }
import ./support/squares { at, column_of, row_of, under }

with test_tabs

const under_cat = css(".board [aria-label$='the cat']")

fn cat_drawn_at(tab: BrowserTab) -> Square {
  (x, y) = position(tab, ".cat")
  under(x, y)
}

test "the cat comes uncalled, crosses, and leaves prints" {
  set_time_limit(120s)
  tab = open_tab("/")
  wait(14s)
  expect tab.count(css(".cat")) == 0 and drawn(tab, "print") == 0
  wait(2s)
  expect tab.count(css(".cat")) == 1 and tab.is_disabled("Call the cat")
  wait(20s)
  expect tab.count(css(".cat")) == 0 and drawn(tab, "print") >= 7
  expect remark(tab).starts_with("The cat has been in the ink")
}

test "she's drawn only on squares that have no picture or word" {
  set_time_limit(120s)
  tab = open_tab("/")
  tab.click("Call the cat")
  for _ in 0..12 {
    (_, contents) = described(tab, cat_drawn_at(tab)).cut_text(": ")
    expect contents == "the cat" or contents == "a paw print, the cat"
    wait(step_time)
  }
}

test "an island rises from the print that she's standing on, and she leaps clear" {
  tab = open_tab("/")
  tab.click("Island")
  tab.click("Call the cat")
  wait(step_time + 10ms)
  tab.click(under_cat)
  expect drawn(tab, "island") == 1 and tab.count(css(".cat.leaping")) == 1
  wait(2s)
  expect tab.count(css(".cat")) == 0 and remark(tab).starts_with("The cat leaps clear")
  tab.click("Undo")
  expect drawn(tab, "island") == 0 and drawn(tab, "print") == 1
}

test "turning the leaf ends the cat's visit, and her prints stay on their own leaf" {
  tab = open_tab("/")
  tab.click("Call the cat")
  wait(1.5s)
  turn_page(tab, :war)
  wait(3s)
  expect tab.count(css(".cat")) == 0 and drawn(tab, "print") == 0
  turn_page(tab, :founding)
  expect drawn(tab, "print") == 2 and tab.is_enabled("Call the cat")
}

test "all four paws go in one free square after another, and only her prints are left behind" {
  set_time_limit(120s)
  (chapter, window_width) = each((Chapter.founding, 1280), (Chapter.damp, 360))
  folio = doodled(chapter, 40)
  writing = model.write(folio.words, folio.plots)
  tab = open_still(chapter, folio, window_width: window_width)
  tab.click("Call the cat")
  wait(step_time / 2)

  var trodden = List<Int>()
  while tab.count(css(".cat:not(.leaping)")) == 1 {
    paws = squares_of(tab, ".cat .leg")
    here = paws[0]
    expect paws == [here; 4] and tab.attribute(under_cat, "id") == "square-{here}"
    expect folio.plots[here] == Plot {} and not model.initial.overlaps(model.area_of(here))
    expect not writing.any(it => it.area.overlaps(model.area_of(here)))
    if trodden.last() is some(last) {
      expect max((column_of(here) - column_of(last)).abs(), (row_of(here) - row_of(last)).abs())
        == 1
    }

    trodden.push(here)
    wait(step_time)
  }

  // Pictures may wall her off from the far edge, but she has finished the walk that she planned.
  expect trodden.size > 1 and remark(tab).starts_with("The cat has been in the ink")

  // Every second step is inky, and the oldest prints make way.
  fresh = trodden.chunks(2).filter_map(pair => pair.get(1))
  var prints =
    folio.prints.map(square => Int(square)).filter(square => not fresh.has(square)) + fresh
  prints.remove_range(0, prints.size - 16)
  expect squares_of(tab, ".print") == prints
  measuring.expect_pictures(tab, folio.plots)
  tab.reload()
  expect squares_of(tab, ".print") == prints
}

test "she cuts no corner of a picture or a word on her way from one square to the next" {
  set_time_limit(120s)
  chapter = each(Chapter.founding, Chapter.damp)
  folio = chapter.opening()
  tab = open_page(chapter)
  tab.click("Call the cat")
  wait(step_time / 2)

  var last = cat_drawn_at(tab)
  while tab.count(css(".cat:not(.leaping)")) == 1 {
    here = cat_drawn_at(tab)
    expect folio.is_free(at(row_of(last), column_of(here)))
    expect folio.is_free(at(row_of(here), column_of(last)))
    last = here
    wait(step_time)
  }

  expect remark(tab).starts_with("The cat has been in the ink")
}

test "she leaps if you draw on the square that she has only begun to leave" {
  set_time_limit(120s)
  tab = open_tab("/")
  tab.click("Call the cat")
  first = cat_drawn_at(tab)
  wait(step_time + 10ms)
  press_square(tab, first)
  expect drawn(tab, "tower") == 9 and tab.count(css(".cat.leaping")) == 1
}

test "her remark comes after the news of a charter that was lost as she drank" {
  set_time_limit(120s)
  tab = open_chartered([:cat])
  use_tool(tab, "Knife", at(1, 7))
  use_tool(tab, "Saucer", at(1, 7))
  wait(step_time + 10ms)
  expect tab.count(css(".drinking")) == 1
  use_tool(tab, "Knife", at(2, 1))
  wait(2s)
  expect tab.count(css(".cat")) == 0
  expect remark(tab)
    == "That lessens the tribute, and costs 6 leaves of gold. Page V has lost its charter. The cat drinks the milk, leaves a print at row 1, column 7, and jumps down."
}

test "she replaces whatever is showing, unless it's news of gold or a charter under five seconds old" {
  set_time_limit(120s)
  (crown, initial) = (button(at(1, 1)), button(at(2, 3)))
  (presses, age, is_kept) = each(
    ("Knife;{crown}", 4990ms, true),
    ("Knife;{crown}", 5010ms, false),
    ("Knife;{crown};Crown;{crown}", 1s, true),
    ("Knife;{crown};{button(at(7, 2))}", 1s, true),
    ("Knife;{crown};Undo", 4990ms, true),
    ("Knife;{crown};Undo", 5010ms, false),
    ("Knife;{crown};{crown}", 1s, false),
    ("Knife;{crown};{crown};Undo", 1s, false),
    ("Vine;{crown};{initial}", 1s, false),
    ("Knife;{crown};Pond", 1s, false),
    ("Knife;{crown};Hint", 1s, false),
  )
  tab = open_chartered([:war])

  // She comes in at the first saucer and goes round the margin to the second, which takes this
  // long.
  visit = 14 * step_time
  for square in [at(1, 6), at(5, 14)] { use_tool(tab, "Saucer", square) }
  wait(visit - age)
  for target in presses.split(';') { tab.click(target) }
  showing = remark(tab)
  wait(age - 5ms)
  expect remark(tab) == showing
  wait(10ms)
  hers = "The cat drinks the milk, leaves a print at row 5, column 14, and jumps down."
  expect remark(tab) == if is_kept { "{showing} {hers}" } else { hers }
}

test "with no bare square she sulks, and with just one she jumps down and leaves no print" {
  set_time_limit(120s)
  var folio = Chapter.war.opening()
  for square in grid.all_squares().filter(it => folio.is_free(it)) { folio.draw(square, :vine) }
  tab = open_still(:war, folio)
  tab.click("Call the cat")
  expect remark(tab) == "The cat looks for a bare square, finds none, and sulks."
  wait(leap_time + 10ms)
  use_tool(tab, "Knife", at(1, 1))
  tab.click("Call the cat")
  wait(step_time + 10ms)
  expect remark(tab) == "The cat has no room to walk, and jumps down." and drawn(tab, "print") == 0
}
