// The chapters of the chronicle, each of which fills one leaf.
import json { Json }
import ./flow
import ./folio { Folio, Word }
import ./hand
import ./plot { Subject }
import ./sketch
import ./texts

pub table Chapter | numeral: Str | title: Str             | prose: Str     | doodles: Str {
  founding        | "I"          | "The Founding"         | texts.founding | texts.founding_doodles
  war             | "II"         | "The Slow War"         | texts.war      | texts.war_doodles
  damp            | "III"        | "The Great Damp"       | texts.damp     | texts.damp_doodles
  garden          | "IV"         | "The Hungry Garden"    | texts.garden   | texts.garden_doodles
  cat             | "V"          | "The Reign of the Cat" | texts.cat      | texts.cat_doodles
}

pub Chapter is Json

// In the units of the scribe's hand: a quarter of a square, and the least space between two words.
pub const quarter_width = 16
const word_space = 8

table subject_named(word: Str) -> Subject? {
  "vine" or "ivy" or "rose" or "briar" or "grape" or "garden" => :vine
  "tower" or "castle" or "turret" or "belfry" or "spire" => :tower
  "pond" or "lake" or "pool" or "moat" or "puddle" or "sea" => :pond
  "road" or "snail" or "lane" or "path" or "highway" => :road
  "island" or "isle" => :island
  else               => none
}

// The word in lower case, and without its punctuation.
pub fn bare(text: Str) -> Text { text.lower_ascii().replace(",", "").replace(".", "") }

fn word_for(text: Str) -> Word {
  plain = bare(text)
  width = flow.Width.of((hand.width(text) + word_space).ceil_div(quarter_width))
    else panic("a word is longer than a line")
  Word { text, width, names: subject_named(plain.strip_suffix("s") else plain) }
}

pub fn Chapter.initial(self) -> Text { @prose.first_bytes(1) }

// The leaf as the scribe left it.
pub fn Chapter.opening(self) -> Folio {
  var folio = Folio(@prose.words().list()[1..].map(text => word_for(text)))
    else panic("a chapter is too long for its leaf")
  folio.redraw(sketch.read(@doodles)) catch _ { panic("the doodles crowd out a chapter") }
  folio
}
