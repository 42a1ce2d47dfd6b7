// What the scribe can pick up.
import ./folio { Folio, cat_stays_if_she_can, objection }
import ./grid { Square }
import ./plot { Subject }

pub table Tool | label: Str   | subject: Subject? | advice: Str {
  vine         | "Vine"       | :vine             | "Vines twine together, and climb any tower that they touch."
  tower        | "Tower"      | :tower            | "Stack towers to make them tall. Set them side by side for walls."
  pond         | "Pond"       | :pond             | "Ponds run together. The wider the water, the stranger its beasts."
  road         | "Snail road" | :road             | "Roads find their own way to gates, and put out jetties over water."
  island       | "Island"     | :island           | "Raise an island on a paw print. What you build on it earns double."
  knife        | "Knife"      | none              | "Scrape a picture off, and the words flow back."
}

pub fn Tool.apply(self, edit folio: Folio, square: Square) {
  spec before = (old folio.plots)[square]

  // This is what a press calls, so it adds no refusal and no change of its own.
  claim fails == (@subject is some(subject) and objection(old folio, square, subject) is not none)
  claim if fails { identical(folio, old folio) }
  claim if succeeds {
    folio.plots[square]
      == if @subject is some(subject) {
        plot.with_picture(before, subject)
      } else {
        plot.scraped(before)
      }
  }

  claim every other: Square {
    other == square or folio.plots[other] == (old folio.plots)[other]
  }

  claim folio.words == old folio.words and folio.prints == old folio.prints
  claim cat_stays_if_she_can(old folio, folio)

  if @subject is some(subject) { folio.draw(square, subject) } else { folio.scrape(square) }
}
