// Pictures that join make a place, which gets a grander name as it grows.
import ./grid { Side, Square }
import ./joins
import ./plot { Plots, Subject }

pub data Place { name: Text, subject: Subject, size: Int }

const namesakes: List<Text> = [
  "Dawdle", "Blot", "Yawning", "Quill", "Little Smudge", "St. Odo", "Erratum", "Vespers", "Whisker",
  "Idlewick", "Gallnut", "Candle End", "Doze",
]

table title(subject: Subject, size: Int) -> Str {
  :vine   | 1..=2 => "Sprig"
  :vine   | 3..=7 => "Arbor"
  :vine   | _     => "Wildwood"
  :tower  | 1..=2 => "Watchtower"
  :tower  | 3..=7 => "Castle"
  :tower  | _     => "City"
  :pond   | 1..=2 => "Puddle"
  :pond   | 3..=7 => "Lake"
  :pond   | _     => "Sea"
  :road   | 1..=2 => "Byway"
  :road   | 3..=7 => "Slow Road"
  :road   | _     => "Great Crawl"
  :island | 1     => "Isle"
  :island | _     => "Isles"
}

fn patch_around(plots: Plots, first: Square, subject: Subject) -> List<Square> {
  var patch = List<Square>(), waiting: List<Square> = [first]
  while waiting.pop() is some(square) {
    if patch.has(square) or not plots[square].shows(subject) { continue }
    patch.push(square)
    waiting.append(Side.all.filter_map(side => grid.neighbor(square, side)))
  }

  patch
}

// A place is named after its first square, so it keeps its name when others are built elsewhere,
// unless two would clash.
fn unused_name(kind: Str, first: Square, places: [Place]) -> Text {
  for offset in 0..namesakes.size {
    name = "{kind} of {namesakes[(first + offset) % namesakes.size]}"
    if not places.any(place => place.name == name) { return name }
  }

  "Nameless {kind}"
}

// The largest places come first.
pub fn survey(plots: Plots) -> List<Place> {
  var places = List<Place>()
  for subject in Subject.all {
    var counted = List<Square>()
    for square in joins.squares_with(plots, subject) {
      if counted.has(square) { continue }
      patch = patch_around(plots, square, subject)
      counted.extend(patch)
      name = unused_name(title(subject, patch.size), square, places)
      places.push(Place { name, subject, size: patch.size })
    }
  }

  places.sorted_by(place => -place.size)
}
