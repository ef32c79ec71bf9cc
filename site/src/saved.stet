// What's kept in the browser from one visit to the next.
import storage
import ./rules/logbook { Logbook }
import ./rules/rescue
import ./rules/troubles { Attempt }

live book =
  storage.slot("boat-lights.logbook", Logbook {}, from_text: text => rescue.sound_part(text))

live letters = storage.slot("boat-lights.letters", false)

// Whether each lamp has its color's initial beside it, for someone who can't tell red from green.
pub live has_letters = @letters.value

pub live attempts = @book.value.attempts
pub live open_troubles = @book.value.open_troubles()

pub fn record(attempt: Attempt) { @book.change(it => it.record(attempt)) }
pub fn clear() { @book.set(Logbook {}) }
pub fn set_letters(is_on: Bool) { @letters.set(is_on) }
