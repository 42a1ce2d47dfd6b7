// One leaf of the book: its words, its pictures, the cat, her prints and her saucer. Only this file
// can change a Folio, so nothing that the page does can break the claims below.
import ./flow { Quarter, Width }
import ./grid { Square, Stride, square_count }
import ./plot { Plot, Plots, Subject }
import ./realm

// Older prints than these dry and flake off.
pub const max_prints = 16

pub data Word { text: Text, width: Width, names: Subject? = none }

pub type Refusal = on_initial | no_print | no_room | no_tower | not_bare | no_way

pub type Folio {
  pub readonly words: List<Word>,
  pub readonly starts: List<Quarter>,
  pub readonly plots: Plots,
  pub readonly in_realm: List<Bool>,
  pub readonly prints: List<Square> = [],
  pub readonly cat: Stride? = none,
  pub readonly saucer: Square? = none,
}
  // Every word is on the page, whole and in order.
  claim flow.is_layout(@starts, widths(@words), open_squares(@plots))
  // No word lies further along than it has to, so words flow back when there's room.
  claim every other: List<Quarter> {
    if flow.is_layout(other, widths(@words), open_squares(@plots)) {
      every i in 0..@words.size { @starts[i] <= other[i] }
    }
  }
  claim every square: Square {
    if grid.is_initial(square) { @plots[square].is_blank() }
  }
  // There's one crown at most, and it's on a tower.
  claim plot.is_lawful(@plots)
  // The realm is just what an unbroken way leads to from that crown, among the present pictures.
  claim @in_realm.size == square_count
  claim every square: Square { @in_realm[square] == realm.has_way_to(@plots, square) }
  // The cat is never on a picture or on writing, at any point in her stride.
  claim every square: Square {
    if @cat is some(stride) and stride.crosses(square) { is_free(square, @plots, @words, @starts) }
  }
  // Nor is her saucer, so it hides nothing.
  claim if @saucer is some(square) { is_free(square, @plots, @words, @starts) }
  // There are never too many prints, and no square has two.
  claim @prints.size <= max_prints
  claim every later in 0..@prints.size {
    every earlier in 0..later { @prints[earlier] != @prints[later] }
  }

fn widths(words: [Word]) -> List<Width> { words.map(word => word.width) }

fn open_squares(plots: Plots) -> List<Bool> {
  claim result.size == square_count
  claim every square: Square {
    result[square]
      != (grid.is_margin(square) or grid.is_initial(square) or not plots[square].is_blank())
  }

  List.filled_by(square_count, square => {
    plots[square].is_blank() and not grid.is_margin(square) and not grid.is_initial(square)
  })
}

// Whether any part of a word that begins at `start` is in the square.
pub fn Word.lies_in(self, start: Quarter, square: Square) -> Bool {
  claim result == (start < square * 4 + 4 and square * 4 < start + @width)

  start / 4 <= square <= (start + @width - 1) / 4
}

fn is_free(square: Square, plots: Plots, words: [Word], starts: [Quarter]) -> Bool {
  require starts.size == words.size
  claim result
    == (plots[square].is_blank()
      and not grid.is_initial(square)
      and every i in 0..words.size { not words[i].lies_in(starts[i], square) })

  for i, word in words {
    if word.lies_in(starts[i], square) { return false }
  }

  plots[square].is_blank() and not grid.is_initial(square)
}

fn is_way_free(stride: Stride, plots: Plots, words: [Word], starts: [Quarter]) -> Bool {
  require starts.size == words.size

  for square in 0..square_count {
    if stride.crosses(square) and not is_free(square, plots, words, starts) { return false }
  }

  true
}

// Whether there's any way at all to fit the words around these pictures.
pub spec fn leaves_room(plots: Plots, words: [Word]) -> Bool {
  any starts: List<Quarter> { flow.is_layout(starts, widths(words), open_squares(plots)) }
}

pub spec fn spares_initial(plots: Plots) -> Bool {
  every square: Square { not grid.is_initial(square) or plots[square].is_blank() }
}

// The same pictures in every square but one.
pub spec fn replaced(plots: Plots, square: Square, drawn: Plot) -> Plots {
  List.filled_by(square_count, other => if other == square { drawn } else { plots[other] })
}

// The only reasons for which a picture may be refused.
pub spec fn objection(folio: Folio, square: Square, subject: Subject) -> Refusal? {
  before = folio.plots[square]
  if subject == :island and not before.is_island and not folio.prints.has(square) {
    return :no_print
  }

  if grid.is_initial(square) { return :on_initial }
  wanted = replaced(folio.plots, square, plot.with_picture(before, subject))
  if leaves_room(wanted, folio.words) { none } else { :no_room }
}

// Returns none if the words are too many even for a blank page.
pub fn Folio.new(take words: List<Word>) -> Folio? {
  claim (result is not none) == leaves_room(plot.blank_page(), words)
  claim if result is some(made) { made.words == words and made.plots == plot.blank_page() }
  claim if result is some(made) {
    made.prints.is_empty() and made.cat is none and made.saucer is none
  }

  plots = plot.blank_page()
  starts = try flow.lay_out(widths(words), open_squares(plots))
  Folio { words, starts, in_realm: realm.survey(plots), plots }
}

// Whether the square has no picture and no writing.
pub fn Folio.is_free(self, square: Square) -> Bool { is_free(square, @plots, @words, @starts) }

pub spec fn has_way_for(folio: Folio, stride: Stride) -> Bool {
  every square: Square { not stride.crosses(square) or folio.is_free(square) }
}

// The cat stays where she was, unless a picture or a word has come under her. Then she leaps off.
pub spec fn cat_stays_if_she_can(before: Folio, after: Folio) -> Bool {
  after.cat
    == if before.cat is some(stride) and has_way_for(after, stride) { before.cat } else { none }
}

// The saucer stays too, unless something has come under it, or the cat has leapt off.
pub spec fn saucer_stays_if_it_can(before: Folio, after: Folio) -> Bool {
  is_safe = before.saucer is some(square) and after.is_free(square) and after.cat == before.cat
  after.saucer == if is_safe { before.saucer } else { none }
}

// Replaces all the pictures, and flows the words around them.
pub fn Folio.redraw(edit self, take plots: Plots) {
  require plot.is_lawful(plots)
  claim if fails { identical(self, old self) } else { @plots == plots }
  claim @words == old @words and @prints == old @prints
  claim cat_stays_if_she_can(old self, self) and saucer_stays_if_it_can(old self, self)

  // Nothing is refused that spares the initial and leaves some way to fit the words.
  claim succeeds == (spares_initial(plots) and leaves_room(plots, old @words))

  for square, drawn in plots {
    if grid.is_initial(square) and not drawn.is_blank() { fail Refusal.on_initial }
  }

  @starts = flow.lay_out(widths(@words), open_squares(plots)) else fail Refusal.no_room
  @in_realm = realm.survey(plots)
  @plots = plots
  if @saucer is some(square) and not is_free(square, @plots, @words, @starts) { @saucer = none }
  if @cat is some(stride) and not is_way_free(stride, @plots, @words, @starts) {
    (@cat, @saucer) = (none, none)
  }
}

pub fn Folio.draw(edit self, square: Square, subject: Subject) {
  claim succeeds == (objection(old self, square, subject) is none)
  claim if fails reason { objection(old self, square, subject) == reason }
  claim if fails { identical(self, old self) } else { @plots[square].shows(subject) }
  claim if succeeds {
    @plots[square] == plot.with_picture((old @plots)[square], subject)
  }

  claim @words == old @words and @prints == old @prints
  claim every other: Square { other == square or @plots[other] == (old @plots)[other] }
  claim if @plots[square].is_island { (old @plots)[square].is_island or @prints.has(square) }

  // However full the page is, there's always room in the margin.
  claim if grid.is_margin(square) and (subject != :island or @prints.has(square)) { succeeds }

  if @plots[square].shows(subject) { return }
  var plots = copy @plots
  if subject != :island {
    plots[square].feature = subject
    plots[square].is_crowned = false
  } else if @prints.has(square) {
    plots[square].is_island = true
  } else {
    fail Refusal.no_print
  }

  @redraw(plots)
}

pub fn Folio.scrape(edit self, square: Square) {
  // Making room is never refused, so nobody can draw themselves into a corner.
  claim succeeds
  claim @plots[square] == plot.scraped((old @plots)[square])
  claim @words == old @words and @prints == old @prints
  claim every other: Square { other == square or @plots[other] == (old @plots)[other] }

  var plots = copy @plots
  if plots[square].is_crowned {
    plots[square].is_crowned = false
  } else if plots[square].feature is not none {
    plots[square].feature = none
  } else {
    plots[square].is_island = false
  }

  @redraw(plots)
}

pub fn Folio.crown(edit self, square: Square) {
  claim succeeds == (old @plots)[square].shows(:tower)
  claim if fails reason { reason == Refusal.no_tower and identical(self, old self) }
  claim if succeeds { @plots == plot.crowned_at(old @plots, square) }

  // It moves no word, and so doesn't disturb the cat.
  claim @words == old @words and @starts == old @starts
  claim @prints == old @prints and @cat == old @cat

  if not @plots[square].shows(:tower) { fail Refusal.no_tower }
  @redraw(plot.crowned_at(@plots, square))
}

// Returns false, and leaves the cat where she is, if her way isn't free.
pub fn Folio.move_cat(edit self, stride: Stride) -> Bool {
  claim result == has_way_for(old self, stride)
  claim @cat == if result { some(stride) } else { old @cat }

  // The cat never spoils the player's work.
  claim identical(self, Folio { ..old self, cat: @cat })

  if not is_way_free(stride, @plots, @words, @starts) { return false }
  @cat = stride
  true
}

pub fn Folio.dismiss_cat(edit self) {
  claim identical(self, Folio { ..old self, cat: none, saucer: none })

  (@cat, @saucer) = (none, none)
}

// It replaces any other.
pub fn Folio.put_saucer(edit self, square: Square) {
  claim succeeds == (old self).is_free(square)
  claim if fails reason { reason == Refusal.not_bare and identical(self, old self) }
  claim if succeeds { identical(self, Folio { ..old self, saucer: square }) }

  if not @is_free(square) { fail Refusal.not_bare }
  @saucer = square
}

// Only the oldest print ever goes, and only when there'd be too many.
pub spec fn with_print(prints: [Square], square: Square) -> [Square] {
  others = prints.filter(other => other != square)
  (if others.size < max_prints { others } else { others[1..] }) + [square]
}

// While a saucer is down she leaves a print only there, and that uses it up.
pub fn Folio.leave_print(edit self) {
  spec is_on_her_way = old @saucer is not none and old @saucer != (old @cat)?.to
  claim if @cat is some(stride) and not is_on_her_way {
    @prints == with_print(old @prints, stride.to) and @prints.has(stride.to) and @saucer is none
  } else {
    identical(self, old self)
  }

  claim every square in @prints { @cat?.to == square or (old @prints).has(square) }
  claim identical(self, Folio { ..old self, prints: @prints, saucer: @saucer })

  // One saucer gives one print at most, in its own square, and only once the cat has got there.
  claim if old @saucer is some(square) and @prints != old @prints {
    @cat?.to == square and @prints == with_print(old @prints, square) and @saucer is none
  }

  stride = @cat else return
  if @saucer is some(square) and square != stride.to { return }
  @add_print(stride.to)
  @saucer = none
}

// A print takes no room, so words and pictures may cover it later.
pub fn Folio.add_print(edit self, square: Square) {
  claim @prints.last() == square
  claim identical(self, Folio { ..old self, prints: @prints })
  claim @prints == with_print(old @prints, square)

  @prints.retain(other => other != square)
  if @prints.size >= max_prints { _ = @prints.remove(0) }
  @prints.push(square)
}

pub proof fn crowns_take_no_room(plots: Plots, seat: Square?, words: [Word]) {
  claim leaves_room(plot.crowned_at(plots, seat), words) == leaves_room(plots, words)
  claim spares_initial(plot.crowned_at(plots, seat)) == spares_initial(plots)
}

// No picture ever hides part of a word, and no word strays into the margin or under the initial.
pub proof fn no_word_is_hidden(folio: Folio, index: Size, square: Square) {
  require index < folio.words.size and folio.words[index].lies_in(folio.starts[index], square)
  claim folio.plots[square].is_blank()
  claim not grid.is_margin(square) and not grid.is_initial(square)
}

// No word is ever missing, broken over two lines, or off the page.
pub proof fn no_word_is_lost(folio: Folio, index: Size) {
  require index < folio.words.size
  claim index < folio.starts.size

  spec last = folio.starts[index] + folio.words[index].width - 1
  claim last / 4 < square_count and last / 4 / grid.columns == grid.row(folio.starts[index] / 4)
}

// No word is ever written over another, or ahead of any that should come before it.
pub proof fn no_words_collide(folio: Folio, earlier: Size, later: Size) {
  require earlier < later < folio.words.size
  claim folio.starts[earlier] + folio.words[earlier].width <= folio.starts[later]

  if earlier + 1 < later { no_words_collide(folio, earlier, later - 1) }
}

// Where the words lie doesn't depend on how the pictures came to be there. So an undo or a reload,
// which brings back only the pictures, puts every word back too.
pub proof fn pictures_settle_the_words(one: Folio, other: Folio) {
  require one.words == other.words and one.plots == other.plots
  claim one.starts == other.starts
}

// The cat never smudges a picture, the initial, or any quarter of a word: not in the square that
// she's leaving, the one that she's entering, or a corner between them.
pub proof fn nothing_is_trodden_on(folio: Folio, stride: Stride, square: Square) {
  require folio.cat == stride
  require grid.row(square) == grid.row(stride.from) or grid.row(square) == grid.row(stride.to)
  require grid.column(square) == grid.column(stride.from)
    or grid.column(square) == grid.column(stride.to)
  claim folio.plots[square] == Plot {} and not grid.is_initial(square)
  claim every i in 0..folio.words.size {
    every quarter in folio.starts[i]..folio.starts[i] + folio.words[i].width {
      quarter / 4 != square
    }
  }
}
