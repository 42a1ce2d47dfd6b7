// What the scribe can pick up.
import ./folio { Folio }
import ./grid { Square }
import ./plot { Subject }

pub table Tool | label: Str   | subject: Subject? | advice: Str {
  vine         | "Vine"       | :vine             | "Vines twine together, and climb any tower that they touch."
  tower        | "Tower"      | :tower            | "Stack towers to make them tall. Set them side by side for walls."
  pond         | "Pond"       | :pond             | "Ponds run together. The wider the water, the stranger its beasts."
  road         | "Snail road" | :road             | "Roads find their own way to gates, and put out jetties over water."
  island       | "Island"     | :island           | "Raise an island on a paw print. What you build on it earns double."
  knife        | "Knife"      | none              | "Scrape a picture off, and the words flow back."
}

pub fn Tool.apply(self, edit folio: Folio, square: Square) {
  if @subject is some(subject) { folio.draw(square, subject) } else { folio.scrape(square) }
}
