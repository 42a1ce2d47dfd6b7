// Reads and writes the browser's storage, as another tab would.
import json
import test_tabs { BrowserTab }
import ../book { Book, Tracks }
import ../chronicle { Chapter }
import ../folio { Folio }
import ../grid { Square }
import ../plot { Plots }

pub fn book_with(chapter: Chapter, plots: Plots) -> Book {
  var book = Book { bookmark: chapter }
  book.pictures[chapter] = plots
  book
}

pub fn tracks_with(chapter: Chapter, prints: List<Square>) -> Tracks {
  var tracks = Tracks {}
  tracks.prints[chapter] = prints
  tracks
}

// A tab that doesn't hear the write is like one that slept through it.
pub fn store_book(tab: BrowserTab, book: Book, is_heard: Bool = true) {
  tab.store(:local, "kingdom", json.encode(book), is_heard: is_heard)
}

pub fn store_prints(
  tab: BrowserTab,
  chapter: Chapter,
  prints: List<Square>,
  is_heard: Bool = true,
) {
  tab.store(:local, "tracks", json.encode(tracks_with(chapter, prints)), is_heard: is_heard)
}

pub fn stored_book(tab: BrowserTab) -> Book {
  json.decode<Book>(tab.stored(:local, "kingdom") else "\{}")
}

// The leaf as a reload would open it.
pub fn stored_leaf(tab: BrowserTab, chapter: Chapter) -> Folio {
  stored_book(tab).open_at(chapter, json.decode<Tracks>(tab.stored(:local, "tracks") else "\{}"))
}
