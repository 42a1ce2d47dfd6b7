// What can be drawn in a square.
import json { Json }
import ./grid { square_count }

// The things that can be drawn, and that a word can name.
pub table Subject | with_article: Str {
  vine            | "a vine"
  tower           | "a tower"
  pond            | "a pond"
  road            | "a snail road"
  island          | "an island"
}

pub Subject is Json

pub type Feature = Subject where it != :island

// An island is the one picture that can carry another.
pub data Plot { feature: Feature? = none, is_island: Bool = false }
pub Plot is Json

pub type Plots = List<Plot> where it.size == square_count

pub fn Plot.is_blank(self) -> Bool { @feature is none and not @is_island }

pub fn Plot.shows(self, subject: Subject) -> Bool {
  if subject == :island { @is_island } else { @feature is some(feature) and feature == subject }
}

pub fn blank_page() -> Plots { List.filled(square_count, Plot {}) }
