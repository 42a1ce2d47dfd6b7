// A slow, plain version of the rules in README.md. It calls none of the code that it checks. It
// also has its own numbers for the page, the margin and the initial, so that a slip in grid.stet
// can't change both. Places are in the drawing's units, 40 to a square.
import ../folio { Word }
import ../plot { Plot }
import ../tools { Tool }

pub data Area { left: F64, top: F64, right: F64, bottom: F64 }

pub fn Area.overlaps(self, other: Area) -> Bool {
  @left < other.right and other.left < @right and @top < other.bottom and other.top < @bottom
}

pub fn Area.holds(self, other: Area) -> Bool {
  @left <= other.left and other.right <= @right and @top <= other.top and other.bottom <= @bottom
}

fn strip(left: Int, top: Int, width: Int) -> Area {
  Area { left: F64(left), top: F64(top), right: F64(left + width), bottom: F64(top + 40) }
}

pub fn area_of(square: Int) -> Area { strip(square % 14 * 40, square / 14 * 40, 40) }

pub const initial = Area { left: 80.0, top: 40.0, right: 160.0, bottom: 120.0 }

pub data Written { word: Word, area: Area }

// Slides each word along until it's clear of everything. Returns none if one slides off the end.
fn try_to_write(words: [Word], plots: [Plot]) -> List<Written>? {
  var obstacles: List<Area> = [initial]
  for square, drawn in plots {
    if drawn != Plot {} { obstacles.push(area_of(square)) }
  }

  var writing = List<Written>(), left = 80, top = 40
  for word in words {
    width = word.width * 10
    while left + width > 480 or obstacles.any(it => it.overlaps(strip(left, top, width))) {
      (left, top) = if left + width > 480 { (80, top + 40) } else { (left + 10, top) }
      if top == 520 { return none }
    }

    writing.push(Written { word, area: strip(left, top, width) })
    left += width
  }

  writing
}

pub fn write(words: [Word], plots: [Plot]) -> List<Written> {
  try_to_write(words, plots) else panic("the words don't fit")
}

// The gold that one word gives to one square.
pub fn leaves(written: Written, square: Int, drawn: Plot) -> Int {
  named = written.word.names else return 0
  is_beside = [(0, -40), (40, 0), (0, 40), (-40, 0)].any(((across, down)) => {
    written.area.overlaps(strip(square % 14 * 40 + across, square / 14 * 40 + down, 40))
  })

  if not is_beside { return 0 }
  if named == :island {
    return if drawn.is_island { 1 } else { 0 }
  }

  if not (drawn.feature is some(feature) and feature == named) { return 0 }
  if drawn.is_island { 2 } else { 1 }
}

fn kinds(drawn: Plot) -> List<Text> {
  var found = List<Text>()
  if drawn.is_island { found.push("water") }
  if drawn.feature is some(feature) { found.push(feature.name.replace("pond", "water")) }
  found
}

fn spreads(from: Plot, to: Plot) -> Bool {
  kinds(from).any(a => kinds(to).any(b => a == b or a == "road" or (a != "vine" and b == "road")))
}

// Sweeps the page until no more squares join, and gives them in reading order.
pub fn realm(plots: [Plot]) -> List<Int> {
  page = List.filled_by(210, square => Int(square))
  var joined = page.filter(square => plots[square].is_crowned)
  loop {
    wider = page.filter(to => joined.any(from => {
      distance = (from % 14 - to % 14).abs() + (from / 14 - to / 14).abs()
      distance == 0 or (distance == 1 and spreads(plots[from], plots[to]))
    }))

    if wider == joined { return joined }
    joined = wider
  }
}

pub fn is_sworn(written: Written, plots: [Plot], joined: [Int]) -> Bool {
  joined.any(square => leaves(written, square, plots[square]) > 0)
}

// The gold that each word gives to each square, with its tribute.
pub fn accounts(writing: [Written], plots: [Plot]) -> List<List<Int>> {
  joined = realm(plots)
  writing.map(written => {
    var given = List.filled_by(210, square => leaves(written, square, plots[square]))
    if is_sworn(written, plots, joined) {
      seat = plots.find_where(it => it.is_crowned) else panic("a realm has a crown")
      given[seat] += if plots[seat].is_island { 2 } else { 1 }
    }

    given
  })
}

// Says of each square whether the cat may stand in it.
pub fn bare_squares(words: [Word], plots: [Plot]) -> List<Bool> {
  writing = write(words, plots)
  List.filled_by(210, square => {
    area = area_of(square)
    plots[square] == Plot {}
      and not initial.overlaps(area)
      and not writing.any(it => it.area.overlaps(area))
  })
}

pub fn can_step(bare: [Bool], from: Int, to: Int) -> Bool {
  max((from % 14 - to % 14).abs(), (from / 14 - to / 14).abs()) == 1
    and [from % 14, to % 14].all(x => bare[from / 14 * 14 + x] and bare[to / 14 * 14 + x])
}

// The fewest steps to a square, from where the cat stands or else from the edge.
pub fn steps_to(bare: [Bool], cat: Int?, goal: Int) -> Int? {
  page = List.filled_by(210, square => Int(square)).filter(square => bare[square])
  var reached =
    page.filter(it => if cat is none { it % 14 is 0 | 13 or it / 14 is 0 | 14 } else { cat == it })
  var steps = 0
  while not reached.has(goal) {
    wider = page.filter(to => reached.any(from => from == to or can_step(bare, from, to)))
    if wider == reached { return none }
    reached = wider
    steps += 1
  }

  steps
}

// Uses a tool while the cat is away. Returns none if that's refused.
pub fn press(words: [Word], plots: [Plot], prints: [Int], square: Int, tool: Tool) -> List<Plot>? {
  var after: List<Plot> = plots
  match tool {
    :island if not plots[square].is_island and not prints.has(square) => return none
    :island => after[square].is_island = true
    :vine => after[square].feature = :vine
    :tower => after[square].feature = :tower
    :pond => after[square].feature = :pond
    :road => after[square].feature = :road
    :knife if plots[square].is_crowned => after[square].is_crowned = false
    :knife if plots[square].feature is none => after[square].is_island = false
    :knife => after[square].feature = none
    :saucer if steps_to(bare_squares(words, plots), none, square) is none => return none
    :saucer => {}
    :crown if plots[square].feature != :tower => return none
    :crown => for other in 0..210 { after[other].is_crowned = other == square }
  }

  if tool is :vine | :pond | :road { after[square].is_crowned = false }
  if tool != :knife and initial.overlaps(area_of(square)) { return none }
  if try_to_write(words, after) is none { none } else { after }
}
