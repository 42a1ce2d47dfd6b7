// Opens tabs, on a new book or a stored one.
import json
import test_tabs { BrowserTab, open_blank_tab, open_tab }
import ../book { Book, Tracks }
import ../chronicle { Chapter }
import ../folio { Folio }
import ./acting { turn_page }
import ./folios { chartered }
import ./storing { book_with, tracks_with }

// A new book, turned to this page.
pub fn open_page(chapter: Chapter) -> BrowserTab {
  tab = open_tab("/")
  turn_page(tab, chapter)
  tab
}

pub fn open_touch_screen(width: Int = 1280, height: Int = 800) -> BrowserTab {
  tab = open_blank_tab()
  tab.add_touch_screen()
  tab.resize(width, height)
  tab.visit("/")
  tab
}

// The saves are given as text, so they may be damaged, or an older version's.
pub fn open_texts(
  book: Str,
  tracks: Str? = none,
  window_width: Int = 1280,
  is_still: Bool = false,
) -> BrowserTab {
  tab = open_blank_tab()
  tab.resize(window_width, 800)
  if is_still { tab.set_reduced_motion(true) }
  tab.store(:local, "kingdom", book)
  tab.store(:local, "tracks", tracks)
  tab.visit("/")
  tab
}

pub fn open_book(book: Book, tracks: Tracks = Tracks {}) -> BrowserTab {
  open_texts(json.encode(book), tracks: json.encode(tracks))
}

// Nothing moves, so that things are measured where they come to rest.
pub fn open_still(chapter: Chapter, folio: Folio, window_width: Int = 1280) -> BrowserTab {
  (book, tracks) = (book_with(chapter, folio.plots), tracks_with(chapter, folio.prints))
  open_texts(
    json.encode(book),
    tracks: json.encode(tracks),
    window_width: window_width,
    is_still: true,
  )
}

// These pages hold their charters, and the first is open.
pub fn open_chartered(chapters: [Chapter]) -> BrowserTab {
  open_book(Book { bookmark: chapters[0], pictures: Map.of(chapters, it => (it, chartered(it))) })
}
