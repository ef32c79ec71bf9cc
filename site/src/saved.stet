// What's kept in the browser from one visit to the next.
import storage
import ./rules/logbook { Logbook }
import ./rules/meetings { Mode }
import ./rules/rescue { Loss }
import ./rules/watch { Entry }

const book_key = "boat-lights.logbook"

live book = storage.slot(
  book_key,
  Logbook {},
  from_text: text => rescue.sound_part(text),
  on.outside_change: look_for_loss(),
)

live letters = storage.slot("boat-lights.letters", false)
live chosen_mode = storage.slot("boat-lights.mode", Mode.lights_only)

pub live mode = @chosen_mode.value

// Whether each lamp has its color's initial beside it, for someone who can't tell red from green.
pub live has_letters = @letters.value

pub live attempts = @book.value.attempts
pub live open_troubles = @book.value.open_troubles()
pub live decisions = @book.value.actions.map(it => it.decision)
pub live open_meetings = @book.value.open_meetings()

// What couldn't be read, until she dismisses that news or the logbook is saved again.
pub var loss = loss_in_storage()

fn loss_in_storage() -> Loss? { rescue.loss_in(try Storage.get(:local, book_key)) }
fn look_for_loss() { @loss = loss_in_storage() }
pub fn dismiss_loss() { @loss = none }

pub fn record(entry: Entry) {
  @book.change(it => {
    it.record(entry.attempt)
    it.record_action(entry.decision)
  })

  dismiss_loss()
}

pub fn clear() {
  @book.set(Logbook {})

  // A slot copies text that it couldn't read to a key such as "KEY.unread". Any save may do that,
  // so this comes after the one above.
  for key in Storage.keys(:local) {
    if key.starts_with("{book_key}.") { _ = Storage.set(:local, key, none) }
  }

  dismiss_loss()
}

pub fn set_letters(is_on: Bool) { @letters.set(is_on) }
pub fn set_mode(chosen: Mode) { @chosen_mode.set(chosen) }
