// What the page is saying: the remark under the tools, and the abbot's notice of rank.
import widgets/toasts
import ./chronicle { Chapter }
import ./folio { Folio }
import ./ranks { Rank }
import ./remarks
import ./saves
import ./stroke { Stroke }
import ./tools { Tool }

// News is a note that tells of a change in gold or a charter. Only news gets a postscript.
data Remark { note: Text, news_told_at: MonotonicTime? = none, postscript: Text? = none }

// News isn't talked over until it's this old.
const time_to_read = 5s

var latest = Remark { note: greeting(saves.book.bookmark) }

pub live remark = remarks.followed_by(@latest.note, @latest.postscript)
pub live is_showing_news = @latest.news_told_at is not none

pub fn greeting(chapter: Chapter) -> Text { remarks.greeting(chapter, saves.reopening(chapter)) }

pub fn say(note: Str, is_news: Bool = false) {
  @latest = Remark { note, news_told_at: if is_news { Clock.monotonic() } else { none } }
}

// This is for what the scribe didn't ask for, which may come at any moment.
pub fn say_after_fresh_news(note: Str) {
  is_fresh = @latest.news_told_at is some(told_at) and Clock.monotonic() - told_at < time_to_read
  if is_fresh { @latest.postscript = note } else { say(note) }
}

// `last` is the leaf before the stroke's latest square, and `now` is the leaf after it.
pub fn tell_of_stroke(stroke: Stroke, tool: Tool, last: Folio, now: Folio) {
  var notes = stroke.notes()
  gold_news = remarks.change_in_gold(stroke.before, now)
  charter_news = remarks.change_in_charter(stroke.chapter, stroke.before, now)
  if gold_news is some(news) { notes.push(news) }
  if notes.is_empty() { notes.push(tool.advice) }
  say(
    remarks.followed_by(notes.join(" "), charter_news),
    is_news: gold_news is not none or charter_news is not none,
  )

  promotion = stroke.promotion(now)
  if promotion == stroke.promotion(last) { return }
  if promotion is some(rank) { announce_rank(rank) } else { announce_rank.stop() }
}

// Only a toast with a button goes when its action is stopped, and that's how one replaces another.
action announce_rank(rank: Rank) {
  restart if running

  notice = "The abbot names you {rank.title}."
  _ = await toasts.show_with_button(notice, "Amen", kind: :success, duration: 5s)
}
