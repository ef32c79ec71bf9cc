// The student's latest answers, from which everything that the drill knows of her is worked out.
import json { Json }
import ./troubles { Attempt }

pub const capacity = 500

// The attempts are listed from the oldest to the newest.
pub data Logbook { attempts: List<Attempt> = [] }
pub Logbook is Json

pub fn Logbook.record(edit self, attempt: Attempt) {
  claim @attempts == (old @attempts + [attempt])[max(old @attempts.size + 1 - capacity, 0)..]

  @attempts.push(attempt)
  if @attempts.size > capacity { @attempts.remove_range(0, @attempts.size - capacity) }
}
