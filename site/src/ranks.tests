import test_tabs { css, open_tab, wait }
import ./gold
import ./plot
import ./sketch
import ./support/acting { hold_through, move_to, use_tool }
import ./support/choosing { tool_for }
import ./support/measuring
import ./support/opening { open_still }
import ./support/reading { gold_shown }
import ./support/squares { at }

expect rank_for(:founding, 7) == :idler and rank_for(:founding, 8) == :doodler
expect rank_for(:founding, 999) == :master

fn gold_for(chapter: Chapter, pictures: Str) -> Int {
  var folio = chapter.opening()
  folio.redraw(sketch.read(pictures))
  gold.total(folio)
}

// These pages were found, and their gold was counted, by a separate program that searched for them.
test "every leaf can be mastered without an island" {
  (chapter, leaves, pictures) = each(
    (Chapter.founding, 33, founding_solution),
    (Chapter.war, 41, war_solution),
    (Chapter.damp, 47, damp_solution),
    (Chapter.garden, 37, garden_solution),
    (Chapter.cat, 28, cat_solution),
  )
  expect gold_for(chapter, pictures) == leaves and rank_for(chapter, leaves) == :master
}

test "the eighth leaf of gold earns a rank" with test_tabs {
  tab = open_tab("/")
  for square in [at(6, 2), at(6, 5)] { use_tool(tab, "Snail road", square) }
  use_tool(tab, "Tower", at(8, 8))
  use_tool(tab, "Snail road", at(9, 11))
  for column in [9, 10] { use_tool(tab, "Snail road", at(10, column)) }
  expect gold_shown(tab) == 7 and tab.texts(css(".rank")) == ["Idle scribe"]

  // By now, “lake” has been pushed to the end of its line.
  use_tool(tab, "Pond", at(10, 13))
  expect gold_shown(tab) == 8 and tab.texts(css(".rank")) == ["Doodler"]
  expect tab.is_visible("The abbot names you Doodler.")
}

test "a page with the highest rank is called a masterpiece" with test_tabs {
  set_time_limit(120s)
  var folio = Chapter.cat.opening()
  folio.redraw(sketch.read(cat_solution))
  tab = open_still(:cat, folio)
  expect gold_shown(tab) == 28
  expect tab.texts(css(".rank, .goal")) == ["Master Illuminator", "This page is a masterpiece."]
}

test "the abbot names a rank only if the whole stroke has earned it" with test_tabs {
  set_time_limit(120s)
  tab = open_tab("/")
  for square in [at(6, 2), at(6, 5)] { use_tool(tab, "Snail road", square) }
  use_tool(tab, "Tower", at(8, 8))
  for square in [at(9, 11), at(10, 9), at(10, 10)] { use_tool(tab, "Snail road", square) }
  tab.click("Pond")
  hold_through(tab, [at(10, 13), at(10, 14)])
  expect gold_shown(tab) == 8 and tab.is_visible("The abbot names you Doodler.")
  move_to(tab, at(10, 12))
  tab.pointer_up()
  expect gold_shown(tab) < 8 and tab.count(css(".toast")) == 0
}

test "notices of rank come one at a time, clear of the leaf, and soon go" with test_tabs {
  set_time_limit(120s)
  var folio = Chapter.founding.opening()
  folio.redraw(plot.blank_page())
  tab = open_still(:founding, folio)
  var seen = Set<Text>()
  for square, picture in sketch.read(founding_solution) {
    feature = picture.feature else continue
    use_tool(tab, tool_for(feature).label, square)
    if tab.count(css(".toast")) == 0 { continue }
    expect tab.count(css(".toast")) == 1
    rank = tab.texts(css(".rank"))[0]
    expect tab.is_visible("The abbot names you {rank}.")
    seen.add(rank)

    // The binding sticks out ten pixels beyond the leaf.
    (leaf, notice) = (tab.bounding_box(css(".leaf")), tab.bounding_box(css(".toast")))
    expect leaf.x + leaf.width + 10.0 < notice.x and notice.x + notice.width <= 1280.0
  }

  expect seen.size == 3
  wait(6s)
  expect tab.count(css(".toast")) == 0
}

test "every page's tab has room for its rank and its charter, on a phone too" with test_tabs {
  set_time_limit(120s)
  var folio = Chapter.damp.opening()
  folio.redraw(sketch.read(damp_solution))
  width = each(320, 360, 900, 1280)
  tab = open_still(:damp, folio, window_width: width)
  expect tab.texts(css("[role=tab] small")).join(", ")
    == "Idle scribe, Idle scribe, Master Illuminator, Idle scribe, Idle scribe"
  expect tab.bounding_boxes(css("[role=tab]"))
    .all(it => 0.0 <= it.x and it.x + it.width <= F64(width))
  ribbons = measuring.areas(tab, "[role=tab]")
  for part in [".numeral", "small", "svg"] {
    found = measuring.areas(tab, "[role=tab] {part}")
    for i, ribbon in ribbons { expect ribbon.holds(found[i]) }
  }
}

const founding_solution = """
  .............. ........v..... ........v..... ..t.......rr.. .t.......r..r.
  ..ttt.....rr.. .............. .....tttv..v.. .........vv.v. ...r...t......
  .r..rpp....... ..rrp......... .....p........ .............. ..............
  """

const war_solution = """
  .............. .......rrr.... ....v......r.. ........rr..r. ..pp..........
  .p.......t.... ..pvvv........ ..v.....tt..t. .v...v........ ..vvv.........
  .v....rp...... ..v........... ......trr..... ...ttt........ ..............
  """

const damp_solution = """
  .............. .........v.... ....p......... .p.....p...p.. ..pppp..pp..p.
  ......pp..pp.. .....p...p.... .............. ..v.....tt..t. .......t..tt..
  ..r...v....... .r........rr.. ..rrr.......r. .........rrr.. ..............
  """

const garden_solution = """
  .............. ..........vv.. ............v. .........tvv.. .v..........v.
  ..vv.......... .v..v......... ..vv...rrr.... ..vv..r...tt.. .v..v..rrt..t.
  ..vv.......... .............. ....p......... .............. ..............
  """

const cat_solution = """
  .............. .........vv... .............. .............. ..ttp..p......
  .t..tp.....r.. ..tt........r. ...........v.. ..pp.ttt....v. .p......t..v..
  ..pp.......... .....r..r..... .v............ ..vv.......... ..............
  """
