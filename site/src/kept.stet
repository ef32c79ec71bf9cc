// Writes a value that every tab shares, and holds on to it when the browser has no room.
import json { Json }

// A storage slot that has failed to save stops following other tabs. So a slot only reads `key`,
// and this writes it. `stored` is that slot's value, and its owner calls `drop_waiting` when that
// changes.
pub helper kept<T: Json + Copy + Owned>(key: Str, stored: T) {
  // What couldn't be saved stands in for what's stored, until that changes.
  var waiting: T? = none

  pub live value: T = @waiting else stored
  pub live is_waiting = @waiting is not none

  pub fn drop_waiting() { @waiting = none }

  // Returns whether it was saved. If not, it waits.
  pub fn save(newest: T) -> Bool {
    is_saved = Storage.set(:local, key, json.encode(newest))
    @waiting = if is_saved { none } else { newest }
    is_saved
  }
}
