// A slot tells only that a save has failed. This finds out what it missed, and whether it can mend.
import json { Json }
import storage

// Make every change to the slot that has this key through `change`.
//
// It neither makes the slot nor holds it. Stet guards a saved key only where storage.slot is given
// a constant, and the claim in cat.stet can't see through a helper that holds another.
pub helper watch<T: Json + Copy + Owned>(key: Str) {
  var text_at_opening = Storage.get(:local, key)
  var text_at_failure: Text? = none

  // While saves are failing, this is the slot's value from before the first of them.
  pub var last_saved: T? = none

  // Whether saves will go on failing until the tab is reloaded, however much room there is.
  pub var is_stranded = false

  live other_tabs = storage.watch(key, on.outside_change: look_at_storage())

  pub fn change(slot: storage.slot<T>, make_change: pure fn(edit T)) {
    before = copy slot.value
    slot.change(make_change)
    if not slot.has_failed {
      @last_saved = none
    } else if @last_saved is none {
      (@last_saved, @text_at_failure) = (some(before), Storage.get(:local, key))
    }

    look_at_storage()
  }

  // A slot keeps the changes that it couldn't save, and writes them with the next. So an empty
  // change is how to try again.
  pub fn retry(slot: storage.slot<T>) {
    if slot.has_failed {
      change(slot, _ => {})
    }
  }

  // A slot won't erase what another tab has saved since it began to fail, or what a newer version
  // of the page has saved since this one opened.
  fn look_at_storage() {
    text = Storage.get(:local, key)
    @is_stranded = @last_saved is not none
      and (text != @text_at_failure or (text != @text_at_opening and is_newer<T>(text)))
  }
}

// Whether the text has more in it than this version can read and write back.
fn is_newer<T: Json + Owned>(text: Str?) -> Bool {
  stored = text else return false
  known = json.try_decode<T>(stored) else return true
  json.encode(known).size < stored.size
}
