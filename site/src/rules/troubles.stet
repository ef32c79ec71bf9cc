// The patterns that the student has misread, and has yet to read right twice.
import json { Json }
import ./attempts { Attempt }
import ./backlog { Backlog, Debt, owed_after_all }
import ./sighting { Pattern }

// A miss, and how many more times its pattern has to be read right.
pub data Trouble { miss: Attempt, owed: Int }
pub Trouble is Json

pub Trouble is Debt {
  Answer = Attempt
  fn answer(self) -> Attempt { @miss }
  fn times_owed(self) -> Int { @owed }
  fn of(answer: Attempt, owed: Int) -> Trouble { Trouble { miss: answer, owed } }
}

pub type Troubles = Backlog<Trouble>

pub fn Trouble.pattern(self) -> Pattern { @miss.truth.pattern() }

// It was a miss when only the usual lamps were accepted, and fits now.
pub fn Trouble.is_forgiven(self) -> Bool {
  @miss.is_right() and @miss.answer.pattern() != @pattern()
}

// The misses whose patterns are reviewed, from the oldest to the newest.
pub fn due(troubles: Troubles) -> List<Attempt> {
  claim result == troubles.open[max(troubles.open.size - 5, 0)..].map(it => it.miss)

  backlog.due_among(troubles.open.map(it => it.miss))
}

// Whatever is answered in between, a miss isn't forgotten until it has been read right twice.
pub proof fn no_miss_is_forgotten_early(earlier: [Attempt], miss: Attempt, later: [Attempt]) {
  require not miss.is_right()

  spec seen = miss.truth.pattern()
  claim owed_after_all(0, seen, earlier + [miss] + later)
    >= 2 - later.count(attempt => attempt.is_right() and attempt.truth.pattern() == seen)

  if not later.is_empty() {
    no_miss_is_forgotten_early(earlier, miss, later[..later.size - 1])
  }
}
