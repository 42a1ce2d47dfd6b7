// The leaf that lies open on the desk. Every change to it is made here, so that it's kept in step
// with its save and with what Undo would bring back.
import ./chronicle { Chapter }
import ./folio { Folio }
import ./grid { Square, Stride }
import ./pen
import ./plot { Plots }
import ./remarks
import ./saves
import ./speech
import ./steps { Steps }
import ./stroke { Stroke }

pub var chapter: Chapter = saves.book.bookmark
pub var folio: Folio = saves.open_leaf(@chapter)

var history = Steps()
pub live can_undo = @history.can_undo(@chapter)
pub live can_redo = @history.can_redo(@chapter)

// It's none once anything else has changed the pictures, so the rest of a drag is a new stroke.
var latest_stroke: Stroke? = none

// Whatever has just happened, the leaf on the desk is the one in the book.
tested claim saves.open_leaf(@chapter).plots == @folio.plots
tested claim saves.open_leaf(@chapter).prints == @folio.prints

// No leaf, open or not, has steps that would write over another tab's pictures.
tested claim @history.lead_from(saves.book)

pub fn begin_stroke(square: Square) {
  @latest_stroke = none
  continue_stroke(square)
}

pub fn continue_stroke(square: Square) {
  saves.catch_up()
  var stroke = @latest_stroke.take() else new_stroke()
  has_drawn = press(edit stroke, square)
  @latest_stroke = stroke
  if has_drawn { save_pictures() }
}

fn new_stroke() -> Stroke {
  // An earlier stroke's news would be untrue of this one, even if it changes nothing.
  if speech.is_showing_news { speech.say(pen.tool.advice) }
  Stroke { chapter: @chapter, before: copy @folio }
}

// Returns whether it changed a picture.
fn press(edit stroke: Stroke, square: Square) -> Bool {
  last = copy @folio
  if stroke.press(pen.tool, edit @folio, square) {
    speech.tell_of_stroke(stroke, pen.tool, last, @folio)
  }

  if @folio.plots == last.plots { return false }
  stroke.record(edit @history, @folio.plots)
  true
}

pub fn undo() {
  saves.catch_up()
  if @history.undo(@chapter) is some(plots) { restore(plots, "Undone.") }
}

pub fn redo() {
  saves.catch_up()
  if @history.redo(@chapter) is some(plots) { restore(plots, "Redone.") }
}

fn restore(plots: Plots, note: Str) {
  before = copy @folio
  @folio.redraw(plots) catch _ { panic("these pictures fitted the leaf before") }
  @latest_stroke = none
  news = remarks.change_in_charter(@chapter, before, @folio)
  speech.say(remarks.followed_by(note, news), is_news: news is not none)
  save_pictures()
}

pub fn start_afresh() {
  saves.catch_up()
  doodles = @chapter.opening().plots
  if doodles == @folio.plots { return }
  @history.record(@chapter, @folio.plots, doodles)
  restore(doodles, "Scraped back to the first doodles. To get your work back, undo it now.")
}

pub fn turn_to(wanted: Chapter) {
  if wanted == @chapter { return }
  saves.catch_up()
  @chapter = wanted
  saves.keep_bookmark(wanted)
  reopen(speech.greeting(wanted))
}

pub fn follow_other_tab() {
  @history.forget_changed(saves.book)
  var latest = saves.open_leaf(@chapter)
  if latest.plots != @folio.plots {
    reopen("This page was changed in another tab.")
    return
  }

  // At most the prints have changed, which needn't disturb the cat or her saucer.
  if @folio.cat is some(stride) { _ = latest.move_cat(stride) }
  if @folio.saucer is some(square) {
    latest.put_saucer(square) catch _ { panic("the same pictures leave the same squares bare") }
  }

  @folio = latest
}

fn reopen(note: Str) {
  @folio = saves.open_leaf(@chapter)
  @latest_stroke = none
  pen.aim_at(none)
  speech.say(note)
}

// This comes last in any change, since a tab that couldn't save may now take in another's pictures.
fn save_pictures() { saves.keep_pictures(@chapter, @folio.plots) }

// A print replaces the leaf's saved ones, so the cat calls `saves.catch_up` before each of her
// steps.
pub fn move_cat(stride: Stride) -> Bool { @folio.move_cat(stride) }

pub fn leave_print() {
  @folio.leave_print()
  saves.keep_prints(@chapter, @folio.prints)
}

pub fn dismiss_cat() { @folio.dismiss_cat() }
