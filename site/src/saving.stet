// A slot tells only that a save has failed. This finds out what it missed, and whether it can mend.
import json { Json }
import storage

// The arguments are the slot's own. Call `note_save` after each change to it.
pub helper outcome<T: Json + Copy + Owned>(key: Str, default: T, value: T) {
  var text_at_opening = Storage.get(:local, key)
  var text_at_failure: Text? = none

  pub var has_failed = false

  // Whether saves will go on failing until the tab is reloaded, however much room there is.
  pub var is_stranded = false

  // The value without any changes that haven't been saved.
  pub live last_saved: T = if not @has_failed {
    value
  } else if @text_at_failure is some(text) {
    json.try_decode<T>(text) else default
  } else {
    default
  }

  live other_tabs = storage.watch(key, on.outside_change: note_save(@has_failed))

  pub fn note_save(has_failed_now: Bool) {
    text = Storage.get(:local, key)
    if not @has_failed { @text_at_failure = text }
    @has_failed = has_failed_now

    // A slot won't erase what another tab has saved since it began to fail, or what a newer version
    // of the page has saved since this one opened.
    @is_stranded =
      @has_failed and (text != @text_at_failure or (text != @text_at_opening and is_newer<T>(text)))
  }
}

// Whether the text has more in it than this version can read and write back.
fn is_newer<T: Json + Owned>(text: Str?) -> Bool {
  stored = text else return false
  known = json.try_decode<T>(stored) else return true
  json.encode(known).size < stored.size
}
