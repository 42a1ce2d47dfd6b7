import test_tabs { css }
import ./chronicle { Chapter }
import ./support/ink
import ./support/opening { open_page }

// hand.tests shows that such a path spells its text.
test "the ink on each leaf spells out its whole chapter" with test_tabs {
  set_time_limit(120s)
  chapter = each(Chapter.all)
  tab = open_page(chapter)
  words = chapter.prose.words().list()
  expect tab.attribute(css(".letter"), "d") == initial_shape(words[0])
  expect tab.count(css(".pictures .pen")) == words.size - 1
  for i in 1..words.size {
    pen = css(".pictures :nth-child({i} of .word) .pen")
    expect tab.attribute(pen, "d") == hand.path(words[i])
    expect tab.attribute(pen, "transform") == ink.nib
  }

  // A screen reader is given the same words.
  expect tab.texts(css(".leaf .sr-only")) == [words.join(" ")]
}

test "no initial is drawn as an O for want of its own shape" {
  for chapter in Chapter.all {
    expect (initial_shape(chapter.initial()) == initial_shape("O")) == (chapter.initial() == "O")
  }

  expect initial_shape("A") != initial_shape("I")
}
