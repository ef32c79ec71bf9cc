// Reads a saved logbook, keeping whatever is sound in it.
import json { Json }
import ./attempts { Attempt }
import ./logbook { Logbook, Logged }
import ./open_meetings { OpenMeeting }
import ./troubles { Trouble, Troubles }

pub fn sound_part(text: Str) -> Logbook {
  found = as_the_page_wrote_it(text) else pieced_together(text)
  Logbook {
    ..found,
    carried: Troubles.resumed(found.carried).open,
    meetings: found.open_meetings().open,
  }
}

// That it decodes isn't enough, since a list whose name was damaged would be read as empty.
fn as_the_page_wrote_it(text: Str) -> Logbook? {
  book = try json.try_decode<Logbook>(text)
  written = json.encode(book)

  // Before there were meetings, the page wrote neither of these lists.
  is_intact = written == text or written.replace(`,"actions":[],"meetings":[]`, "") == text
  if is_intact { book } else { none }
}

// Whether nothing would be lost if what's read from this text were saved in its place.
pub fn is_read_whole(text: Str) -> Bool { as_the_page_wrote_it(text) == sound_part(text) }

// A trouble holds an attempt, which holds two readings, and no other part is deeper. Braces that
// enclose more than that are passed over, or deeply nested text would be read again at every level.
const trouble_depth = 3

// Each pair of braces is read by itself, since one stray character would make the whole text fail
// as JSON.
fn pieced_together(text: Str) -> Logbook {
  var found = Logbook {}, openings = List<Int>()
  for at, byte in text.bytes {
    if byte == '{' { openings.push(at) }
    if openings.size > trouble_depth { _ = openings.remove(0) }
    if byte != '}' { continue }
    start = openings.pop() else continue
    piece = text[start..at + 1]
    if json.try_decode<Trouble>(piece) is some(trouble) {
      found.carried.push(trouble)
    } else if json.try_decode<Attempt>(piece) is some(attempt)
        and not is_inside_trouble(text[..start], text[at + 1..]) {
      found.attempts.push(attempt)
    } else if json.try_decode<Logged>(piece) is some(logged) {
      found.actions.push(logged)
    } else if json.try_decode<OpenMeeting>(piece) is some(open) {
      found.meetings.push(open)
    }
  }

  found
}

const separators = ascii_set(":, \t\r\n")

// A carried miss holds an answer too, which isn't one of her latest. Either of the names beside it
// shows that, in case the other is damaged.
fn is_inside_trouble(before: Str, after: Str) -> Bool {
  before.trim_end_chars(separators).ends_with(`"miss"`)
    or after.trim_start_chars(separators).starts_with(`"owed"`)
}

// How much of a saved logbook couldn't be read.
pub type Loss = part | whole

// Unlike Logbook, this doesn't take any object at all for an empty logbook.
data Undamaged {
  attempts: List<Attempt>,
  carried: List<Trouble> = [],
  actions: List<Logged> = [],
  meetings: List<OpenMeeting> = [],
}

Undamaged is Json { null_is_none = false }

pub fn loss_in(text: Str) -> Loss? {
  kept = sound_part(text)
  if json.try_decode<Undamaged>(text) is some(saved)
      and saved.attempts == kept.attempts
      and saved.actions == kept.actions
      and saved.meetings == kept.meetings
      and saved.carried.filter(trouble => not trouble.is_forgiven()) == kept.carried {
    return none
  }

  if kept == Logbook {} { :whole } else { :part }
}

// A rescue never touches the answers of a logbook that's as the page saved it.
pub proof fn saved_answers_are_read_back(book: Logbook) {
  claim sound_part(json.encode(book)).attempts == book.attempts
  claim sound_part(json.encode(book)).actions == book.actions
  claim sound_part(json.encode(book)).meetings == book.open_meetings().open
}
