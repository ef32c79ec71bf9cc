// What's kept in the browser from one visit to the next.
import json
import storage
import ./kept { kept }
import ./rules/logbook { Entry, Logbook }
import ./rules/meetings { Mode }
import ./rules/rescue { Loss }

const book_key = "boat-lights.logbook"
const letters_key = "boat-lights.letters"
const mode_key = "boat-lights.mode"

// These only read. They aren't inside `kept`, since `stet check` guards a slot's saved data only if
// it can see the key.
live book_slot = storage.slot(
  book_key,
  Logbook {},
  from_text: text => rescue.sound_part(text),
  on.outside_change: follow_book(),
)

live letters_slot =
  storage.slot(letters_key, false, on.outside_change: @kept_letters.drop_waiting())

live mode_slot =
  storage.slot(mode_key, Mode.lights_only, on.outside_change: @kept_mode.drop_waiting())

live kept_book = kept<Logbook>(book_key, @book_slot.value)
live kept_letters = kept<Bool>(letters_key, @letters_slot.value)
live kept_mode = kept<Mode>(mode_key, @mode_slot.value)

pub live mode = @kept_mode.value

// Whether each lamp has its color's initial beside it, for someone who can't tell red from green.
pub live has_letters = @kept_letters.value

live book = @kept_book.value
pub live attempts = @book.attempts
pub live open_troubles = @book.open_troubles()
pub live decisions = @book.actions.map(it => it.decision)
pub live open_meetings = @book.open_meetings()

// What couldn't be read, until that news is dismissed or the logbook is saved again.
pub var loss = loss_in_storage()

// Whether a save has failed, until that news is dismissed or a save works.
pub var has_failed = false

pub fn dismiss_loss() { @loss = none }
pub fn dismiss_failure() { @has_failed = false }

pub fn set_letters(is_on: Bool) { report(@kept_letters.save(is_on)) }
pub fn set_mode(chosen: Mode) { report(@kept_mode.save(chosen)) }

pub fn record(entry: Entry) {
  // A tab that was frozen may not have heard of the others yet.
  @book_slot.read_again()
  var newest = copy @book
  newest.record(entry)
  replace_book(newest)
}

// Any damaged text is set aside, but only once something has been saved in its place.
fn replace_book(newest: Logbook) {
  replaced = Storage.get(:local, book_key)
  is_saved = @kept_book.save(newest)
  report(is_saved)
  if not is_saved { return }
  if replaced is some(text) and not rescue.is_read_whole(text) {
    _ = Storage.set(:local, "{book_key}.replaced", text)
  }

  dismiss_loss()
}

pub fn clear() {
  empty = json.encode(Logbook {})
  was_empty = Storage.get(:local, book_key) == empty

  // This needs no room, and takes with it any text that was set aside.
  for key in Storage.keys(:local) {
    if key == book_key or key.starts_with("{book_key}.") { _ = Storage.set(:local, key, none) }
  }

  @kept_book.drop_waiting()

  // Other tabs notice only a change, so a logbook that was empty already isn't written back.
  report(was_empty or Storage.set(:local, book_key, empty))
  dismiss_loss()
}

// A setting may fit where the answers don't, so the news stays while any of those is waiting.
fn report(is_saved: Bool) {
  if not is_saved { @has_failed = true } else if not @kept_book.is_waiting { dismiss_failure() }
}

fn follow_book() {
  @kept_book.drop_waiting()
  @loss = loss_in_storage()
}

fn loss_in_storage() -> Loss? { rescue.loss_in(try Storage.get(:local, book_key)) }
