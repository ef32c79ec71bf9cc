// What's kept in the browser from one visit to the next.
import json { Json }
import storage
import ./rules/logbook { Entry, Logbook }
import ./rules/meetings { Mode }
import ./rules/rescue { Loss }

const book_key = "boat-lights.logbook"
const letters_key = "boat-lights.letters"
const mode_key = "boat-lights.mode"

// A slot that has failed to save stops following other tabs. So these only read, and `save` writes.
live stored_book = storage.slot(
  book_key,
  Logbook {},
  from_text: text => rescue.sound_part(text),
  on.outside_change: follow_stored_book(),
)

live stored_letters = storage.slot(letters_key, false, on.outside_change: @unsaved_letters = none)
live stored_mode = storage.slot(mode_key, Mode.lights_only, on.outside_change: @unsaved_mode = none)

// What couldn't be saved stands in for what's stored, until that changes.
var unsaved_book: Logbook? = none
var unsaved_letters: Bool? = none
var unsaved_mode: Mode? = none

pub live mode = @unsaved_mode else @stored_mode.value

// Whether each lamp has its color's initial beside it, for someone who can't tell red from green.
pub live has_letters = @unsaved_letters else @stored_letters.value

live book = @unsaved_book else @stored_book.value
pub live attempts = @book.attempts
pub live open_troubles = @book.open_troubles()
pub live decisions = @book.actions.map(it => it.decision)
pub live open_meetings = @book.open_meetings()

// What couldn't be read, until she dismisses that news or the logbook is saved again.
pub var loss = loss_in_storage()

// Whether a save has failed, until she dismisses that news or a save works.
pub var has_failed = false

fn loss_in_storage() -> Loss? { rescue.loss_in(try Storage.get(:local, book_key)) }
pub fn dismiss_loss() { @loss = none }
pub fn dismiss_failure() { @has_failed = false }

fn follow_stored_book() {
  @unsaved_book = none
  @loss = loss_in_storage()
}

// Returns the value if it couldn't be saved.
fn save<T: Json + Copy>(key: Str, value: T) -> T? {
  if not Storage.set(:local, key, json.encode(value)) {
    @has_failed = true
    return value
  }

  // A setting may fit where her answers don't.
  if key == book_key or @unsaved_book is none { dismiss_failure() }
  none
}

pub fn record(entry: Entry) {
  // A tab that was frozen may not have heard of the others yet.
  @stored_book.read_again()
  replaced = Storage.get(:local, book_key)
  var newest = copy @book
  newest.record(entry)
  @unsaved_book = save(book_key, newest)
  if @unsaved_book is not none { return }
  if replaced is some(text) and not rescue.is_read_whole(text) {
    _ = Storage.set(:local, "{book_key}.replaced", text)
  }

  dismiss_loss()
}

pub fn clear() {
  was_empty = Storage.get(:local, book_key) == json.encode(Logbook {})

  // This needs no room, and takes with it any text that was set aside.
  for key in Storage.keys(:local) {
    if key == book_key or key.starts_with("{book_key}.") { _ = Storage.set(:local, key, none) }
  }

  // Other tabs notice only a change, so a logbook that was empty already isn't written back.
  @unsaved_book = none
  if was_empty { dismiss_failure() } else { _ = save(book_key, Logbook {}) }
  dismiss_loss()
}

pub fn set_letters(is_on: Bool) { @unsaved_letters = save(letters_key, is_on) }
pub fn set_mode(chosen: Mode) { @unsaved_mode = save(mode_key, chosen) }
