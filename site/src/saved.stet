// What's kept in the browser from one visit to the next.
import storage
import ./rules/logbook { Logbook }
import ./rules/troubles { Attempt, Troubles }

live book = storage.slot("boat-lights.logbook", Logbook {})

pub live attempts = @book.value.attempts
pub live open_troubles = Troubles.after(@attempts)

pub fn record(attempt: Attempt) { @book.change(it => it.record(attempt)) }
pub fn clear() { @book.set(Logbook {}) }
