// What the scribe can pick up.
import ./folio { Folio, Refusal, cat_stays_if_she_can, objection, replaced, saucer_stays_if_it_can }
import ./gold
import ./grid { Square }
import ./plot { Plot, Plots, Subject }
import ./prowl

pub table Tool | label: Str   | subject: Subject? | advice: Str {
  vine         | "Vine"       | :vine             | "Vines twine together, and climb any tower that they touch."
  tower        | "Tower"      | :tower            | "Stack towers to make them tall. Set them side by side for walls."
  pond         | "Pond"       | :pond             | "Ponds run together. The wider the water, the stranger its beasts."
  road         | "Snail road" | :road             | "Roads find their own way to gates, and put out jetties over water."
  island       | "Island"     | :island           | "Raise an island on a paw print. What you build on it earns double."
  knife        | "Knife"      | none              | "Scrape a picture off, and the words flow back."
  crown        | "Crown"      | none              | "Crown a tower, and join gilded pictures to it. Their words pay tribute."
  saucer       | "Saucer"     | none              | "Put milk on a bare square. The cat will come, and leave a print there."
}

// The knife is never refused.
pub spec fn Tool.objection(self, folio: Folio, square: Square) -> Refusal? {
  if self == :crown and not folio.plots[square].shows(:tower) { return :no_tower }
  if self == :saucer and not folio.is_free(square) { return :not_bare }
  if self == :saucer and not prowl.can_walk_to(folio, square) { return :no_way }
  objection(folio, square, try @subject)
}

// Only the crown changes another square, by leaving it.
pub spec fn Tool.effect(self, before: Plots, square: Square) -> Plots {
  if self == :crown { return plot.crowned_at(before, square) }
  if self == :saucer { return before }
  drawn = before[square]
  replaced(
    before,
    square,
    if @subject is some(subject) { plot.with_picture(drawn, subject) } else { plot.scraped(drawn) },
  )
}

// This is what a press calls, so it has to add no refusal and no change of its own.
pub fn Tool.apply(self, edit folio: Folio, square: Square) {
  claim succeeds == (@objection(old folio, square) is none)
  claim if fails reason { @objection(old folio, square) == reason }
  claim if fails { identical(folio, old folio) }
  claim if succeeds { folio.plots == @effect(old folio.plots, square) }
  claim every other: Square {
    other == square
      or folio.plots[other] == (old folio.plots)[other]
      or (self == :crown
        and folio.plots[other] == Plot { ..(old folio.plots)[other], is_crowned: false })
  }

  claim folio.words == old folio.words and folio.prints == old folio.prints
  claim cat_stays_if_she_can(old folio, folio)
  claim if self != :saucer {
    saucer_stays_if_it_can(old folio, folio)
  } else {
    fails or folio.saucer == square
  }

  // A saucer changes no picture, no word's place and no gold.
  claim if self == :saucer {
    folio.plots == old folio.plots
      and folio.starts == old folio.starts
      and gold.total(folio) == gold.total(old folio)
  }

  if @subject is some(subject) {
    folio.draw(square, subject)
  } else if self == :crown {
    folio.crown(square)
  } else if self == :saucer {
    if folio.is_free(square) and prowl.shortest_route(folio, square).is_empty() {
      fail Refusal.no_way
    }

    folio.put_saucer(square)
  } else {
    folio.scrape(square)
  }
}
