// The student's latest answers, from which everything that the drill knows of her is worked out.
import json { Json }
import ./sighting { Pattern }
import ./troubles { Attempt, Trouble, Troubles, owed_after_all, owed_after_one, owed_on }

pub const capacity = 500

// The attempts are listed from the oldest to the newest. `carried` has what was still open before
// the first of them, so that a miss isn't forgiven just for being old.
pub data Logbook { attempts: List<Attempt> = [], carried: List<Trouble> = [] }
pub Logbook is Json

pub fn Logbook.open_troubles(self) -> Troubles { Troubles.after(@attempts, carried: @carried) }

pub fn Logbook.record(edit self, attempt: Attempt) {
  claim @attempts == (old @attempts + [attempt])[max(old @attempts.size + 1 - capacity, 0)..]

  // What's owed changes by this answer alone, even if an old one has to make room for it.
  claim every pattern: Pattern {
    owed_on(@open_troubles().open, pattern)
      == owed_after_one(owed_on((old self).open_troubles().open, pattern), pattern, attempt)
  }

  @attempts.push(attempt)
  if @attempts.size <= capacity { return }
  excess = @attempts.size - capacity
  prove every pattern: Pattern {
    every owed: Int {
      owed_after_all(owed, pattern, @attempts) == owed_after_all(
        owed_after_all(owed, pattern, @attempts[..excess]),
        pattern,
        @attempts[excess..],
      )
    }
  } by {
    troubles.answers_can_be_split(owed, pattern, @attempts[..excess], @attempts[excess..])
  }

  @carried = Troubles.after(@attempts[..excess], carried: @carried).open

  // Every miss that is carried is sound, so none is dropped when the list is taken up again.
  proof filter_all(@carried, it => not it.miss.is_right() and 1 <= it.owed <= 2)
  @attempts.remove_range(0, excess)
}
