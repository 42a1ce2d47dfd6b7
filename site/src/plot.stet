// What can be drawn in a square.
import json { Json }
import ./grid { Square, square_count }

// The things that can be drawn, and that a word can name.
pub table Subject | with_article: Str {
  vine            | "a vine"
  tower           | "a tower"
  pond            | "a pond"
  road            | "a snail road"
  island          | "an island"
}

pub Subject is Json

pub type Feature = Subject where it != :island

// An island is the one picture that can carry another. The crown is kept with its tower, so it's
// saved and undone as any picture is.
pub data Plot { feature: Feature? = none, is_island: Bool = false, is_crowned: Bool = false }
pub Plot is Json

pub type Plots = List<Plot> where it.size == square_count

// The claims about words, gold and the cat all lean on these two, so they have claims of their own.
pub fn Plot.is_blank(self) -> Bool {
  claim result == every subject: Subject { not @shows(subject) }

  @feature is none and not @is_island
}

pub fn Plot.shows(self, subject: Subject) -> Bool {
  claim result == (self == with_picture(self, subject))

  if subject == :island { @is_island } else { @feature is some(feature) and feature == subject }
}

// An island rises under whatever is in the square. Any other picture replaces the one that's there,
// whose crown goes with it.
pub spec fn with_picture(before: Plot, subject: Subject) -> Plot {
  if subject == :island {
    Plot { ..before, is_island: true }
  } else if before.feature is some(feature) and feature == subject {
    before
  } else {
    Plot { ..before, feature: subject, is_crowned: false }
  }
}

// The knife takes the top picture, so a crown goes first, and an island only once it's bare.
pub spec fn scraped(before: Plot) -> Plot {
  if before.is_crowned { return Plot { ..before, is_crowned: false } }
  if before.feature is none { Plot {} } else { Plot { ..before, feature: none } }
}

pub fn blank_page() -> Plots { List.filled(square_count, Plot {}) }

// There's one crown at most, and it's on a tower.
pub fn is_lawful(plots: Plots) -> Bool {
  claim result == every square: Square {
    if plots[square].is_crowned {
      plots[square].shows(:tower)
        and every other: Square { other == square or not plots[other].is_crowned }
    }
  }

  seat = capital(plots)
  for square, drawn in plots {
    if drawn.is_crowned and seat != square { return false }
  }

  true
}

// The crowned tower. Only a damaged save has several, and then it's the first.
pub fn capital(plots: Plots) -> Square? {
  for square in 0..square_count {
    if plots[square].is_crowned and plots[square].shows(:tower) { return square }
  }

  none
}

// The same pictures, with a crown in that square and no other.
pub fn crowned_at(plots: Plots, seat: Square?) -> Plots {
  List.filled_by(square_count, square => Plot { ..plots[square], is_crowned: seat == square })
}

pub fn without_stray_crowns(plots: Plots) -> Plots {
  claim is_lawful(result) and if is_lawful(plots) { result == plots }
  claim every square: Square {
    result[square] == plots[square] or result[square] == Plot { ..plots[square], is_crowned: false }
  }

  claim (any square: Square { result[square].is_crowned })
    == any square: Square { plots[square].is_crowned and plots[square].shows(:tower) }

  crowned_at(plots, capital(plots))
}
