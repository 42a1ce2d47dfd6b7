// Does what a person would, for the page tests.
import test_tabs { BrowserTab }
import ../chronicle { Chapter }
import ./reading { page }

pub fn turn_page(tab: BrowserTab, chapter: Chapter) { tab.click(page(chapter)) }

pub fn scrape_page(tab: BrowserTab) {
  tab.click("Start afresh")
  tab.click("Scrape it")
}
