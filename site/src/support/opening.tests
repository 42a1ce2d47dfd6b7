// Opens tabs, on a new book or a stored one.
import json
import test_tabs { BrowserTab, open_blank_tab }
import ../book { Book }
import ../chronicle { Chapter }
import ../folio { Folio }
import ./folios { chartered }

// Motion is turned off, so that things are measured where they come to rest.
pub fn open_still(chapter: Chapter, folio: Folio, window_width: Int = 1280) -> BrowserTab {
  var book = Book { bookmark: chapter }
  book.pictures[chapter] = folio.plots
  book.prints[chapter] = folio.prints
  tab = open_blank_tab()
  tab.resize(window_width, 800)
  tab.set_reduced_motion(true)
  tab.store(:local, "kingdom", json.encode(book))
  tab.visit("/")
  tab
}

pub fn open_chartered(chapters: [Chapter]) -> BrowserTab {
  var saved = Book { bookmark: chapters[0] }
  for chapter in chapters { saved.pictures[chapter] = chartered(chapter) }
  tab = open_blank_tab()
  tab.store(:local, "kingdom", json.encode(saved))
  tab.visit("/")
  tab
}
