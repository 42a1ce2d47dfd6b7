// What the page says about a square, or about something that has happened.
import ./charters
import ./chronicle { Chapter }
import ./folio { Folio, Refusal }
import ./gold { Loss }
import ./grid { Square }
import ./plot { Plot }

// What became of a leaf's saved pictures when it was opened.
pub type Reopening = none_saved | restored | unfit | unreadable

pub table greeting(chapter: Chapter, reopening: Reopening) -> Text {
  :founding | :none_saved => "The tower beside “tower” has earned gold. Draw another just after “castle”."
  _         | :none_saved => "A fresh page. Each colored word gilds the pictures of it that stand beside it."
  _         | :restored   => "The ink has dried, and the kingdom is as you left it."
  _         | :unfit      => "Your saved pictures don't fit this page, and couldn't be opened. Drawing will replace them."
  _         | :unreadable => "Your saved book couldn't be opened, so this is a new one."
}

pub table refusal(reason: Refusal) -> Str {
  :no_room    => "No room! The last words would fall off the page. Scrape something, or use the margin."
  :no_print   => "An island can only rise from one of the cat's paw prints."
  :no_tower   => "Only a tower can wear the crown."
  :not_bare   => "The saucer needs a bare square. The cat won't tread on pictures or writing."
  :no_way     => "The cat has no way to that square. Scrape her a path, or put the saucer elsewhere."
  :on_initial => "Not on the great initial. The abbot painted that himself."
}

pub fn leaves(count: Int) -> Text { count.with_noun("leaf", "leaves") }

table cause(loss: Loss) -> Str {
  :picture_gone => "takes away a gilded picture"
  :word_parted  => "parts a picture from its word"
  :less_tribute => "lessens the tribute"
}

pub fn change_in_gold(before: Folio, after: Folio) -> Text? {
  gain = gold.total(after) - gold.total(before)
  if gain > 0 { return "That earns {leaves(gain)} of gold." }
  if gain < 0 {
    return "That {cause(gold.loss_between(before, after))}, and costs {leaves(-gain)} of gold."
  }

  none
}

pub fn change_in_charter(chapter: Chapter, before: Folio, after: Folio) -> Text? {
  match (charters.is_held(chapter, before), charters.is_held(chapter, after)) {
    (false, true) => "Page {chapter.numeral} has won its charter!"
    (true, false) => "Page {chapter.numeral} has lost its charter."
    else => none
  }
}

pub fn followed_by(note: Str, more: Text?) -> Text {
  if more is some(text) { "{note} {text}" } else { note }
}

fn picture(drawn: Plot) -> Text {
  feature = drawn.feature else return "an island"
  if drawn.is_island { "{feature.with_article} on an island" } else { feature.with_article }
}

fn contents(folio: Folio, square: Square) -> List<Text> {
  if grid.is_initial(square) { return ["the initial"] }
  var parts = List<Text>()
  for i, word in folio.words {
    if word.lies_in(folio.starts[i], square) { parts.push("“{word.text}”") }
  }

  if not folio.plots[square].is_blank() {
    parts.push(picture(folio.plots[square]))
    if folio.plots[square].is_crowned { parts.push("crowned") }
    if folio.in_realm[square] { parts.push("in the realm") }
    earned = gold.leaves_on(folio, square)
    if earned > 0 { parts.push("{leaves(earned)} of gold") }
  }

  if folio.prints.has(square) and not folio.plots[square].is_island { parts.push("a paw print") }
  if folio.saucer == square { parts.push("a saucer of milk") }
  if folio.cat?.to == square { parts.push("the cat") }
  parts
}

pub fn place(square: Square) -> Text {
  "Row {grid.row(square) + 1}, column {grid.column(square) + 1}"
}

// A square as a screen reader hears it.
pub fn describe(folio: Folio, square: Square) -> Text {
  parts = contents(folio, square)
  what = if parts.is_empty() { "blank" } else { parts.join(", ") }
  "{place(square)}: {what}"
}
