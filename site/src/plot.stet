// What can be drawn in a square.
import json { Json }
import ./grid { square_count }

// The things that can be drawn, and that a word can name.
pub table Subject | with_article: Str {
  vine            | "a vine"
  tower           | "a tower"
  pond            | "a pond"
  road            | "a snail road"
  island          | "an island"
}

pub Subject is Json

pub type Feature = Subject where it != :island

// An island is the one picture that can carry another.
pub data Plot { feature: Feature? = none, is_island: Bool = false }
pub Plot is Json

pub type Plots = List<Plot> where it.size == square_count

// The claims about words, gold and the cat all lean on these two, so they have claims of their own.
pub fn Plot.is_blank(self) -> Bool {
  claim result == every subject: Subject { not @shows(subject) }

  @feature is none and not @is_island
}

pub fn Plot.shows(self, subject: Subject) -> Bool {
  claim result == (self == with_picture(self, subject))

  if subject == :island { @is_island } else { @feature is some(feature) and feature == subject }
}

// An island rises under whatever is in the square. Any other picture replaces the one that's there.
pub spec fn with_picture(before: Plot, subject: Subject) -> Plot {
  if subject == :island {
    Plot { ..before, is_island: true }
  } else {
    Plot { ..before, feature: subject }
  }
}

// The knife takes the top picture, so an island goes only once it's bare.
pub spec fn scraped(before: Plot) -> Plot {
  if before.feature is none { Plot {} } else { Plot { ..before, feature: none } }
}

pub fn blank_page() -> Plots { List.filled(square_count, Plot {}) }
