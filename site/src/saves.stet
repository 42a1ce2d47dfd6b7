// Keeps the book and the cat's tracks in the browser, and says when it can't.
import storage
import ./book { Book, Tracks }
import ./chronicle { Chapter }
import ./desk
import ./folio { Folio }
import ./grid { Square }
import ./plot { Plots }
import ./remarks { Reopening }
import ./saving
import ./unsaved { Trouble }

const book_key = "kingdom"
const tracks_key = "tracks"
const time_between_tries = 10s

live book_slot =
  storage.slot(book_key, Book {}, shows_notice: false, on.outside_change: desk.follow_other_tab())

live tracks_slot = storage.slot(
  tracks_key,
  Tracks {},
  shows_notice: false,
  on.outside_change: desk.follow_other_tab(),
)

live book_watch = saving.watch<Book>(book_key)
live tracks_watch = saving.watch<Tracks>(tracks_key)

// No save fails, or mends, without the warning's hearing of it.
tested claim (@book_watch.last_saved is not none) == @book_slot.has_failed
tested claim (@tracks_watch.last_saved is not none) == @tracks_slot.has_failed

// This has any changes that couldn't be saved, as does each leaf that's opened.
pub live book: Book = @book_slot.value

pub fn open_leaf(chapter: Chapter) -> Folio { @book.open_at(chapter, @tracks_slot.value) }

pub fn reopening(chapter: Chapter) -> Reopening {
  plots = @book.pictures.get(chapter) else {
    return if @book_slot.is_unreadable { :unreadable } else { :none_saved }
  }

  if plot.without_stray_crowns(plots) == open_leaf(chapter).plots { :restored } else { :unfit }
}

// A save replaces all of a leaf's pictures or prints. So each change or hint begins with this, in
// case another tab has saved and this one hasn't heard yet.
pub fn catch_up() {
  @book_slot.read_again()
  @tracks_slot.read_again()
}

pub fn keep_bookmark(chapter: Chapter) {
  @book_watch.change(@book_slot, it => it.bookmark = chapter)
}

pub fn keep_pictures(chapter: Chapter, plots: Plots) {
  @book_watch.change(@book_slot, it => it.pictures[chapter] = copy plots)
}

pub fn keep_prints(chapter: Chapter, prints: List<Square>) {
  @tracks_watch.change(@tracks_slot, it => it.prints[chapter] = copy prints)
}

live has_failed = @book_slot.has_failed or @tracks_slot.has_failed

task retry_failed_saves {
  run while @has_failed

  loop {
    await sleep(time_between_tries)
    @book_watch.retry(@book_slot)
    @tracks_watch.retry(@tracks_slot)
  }
}

pub live trouble: Trouble? = if @book_watch.is_stranded {
  :stranded
} else if @tracks_watch.is_stranded {
  :prints_stranded
} else if @has_failed and Chapter.all.any(it => has_unsaved_work(it)) {
  :failing
} else {
  none
}

// A failed save may have missed only the bookmark, or a stroke that has since been undone.
fn has_unsaved_work(chapter: Chapter) -> Bool {
  tracks = @tracks_watch.last_saved else @tracks_slot.value
  kept = (@book_watch.last_saved else @book).open_at(chapter, tracks)
  latest = open_leaf(chapter)
  latest.plots != kept.plots or latest.prints != kept.prints
}
