// What the drill learns from the student's answers: the patterns that she has yet to get the
// better of.
import ./fleet { Vessel }
import ./marking { Verdict }
import ./sighting { Pattern, Reading }

// A question, and what she made of it.
pub data Attempt { truth: Reading, answer: Reading }

pub fn Attempt.verdict(self) -> Verdict { marking.mark(@truth.pattern(), @answer) }

pub fn Attempt.is_right(self) -> Bool {
  claim result == (@verdict() == :fits)

  @answer.pattern() == @truth.pattern()
}

// Whether she misjudged the angle of a vessel under way. If she named the wrong type, her heading
// is still good so long as some vessel would show those lights on it.
pub fn Attempt.is_angle_missed(self) -> Bool {
  claim if @is_right() { not result }

  if @is_right() or @truth.vessel.is_anchored() { return false }
  seen = @truth.pattern()
  @verdict() == :wrong_heading
    or Vessel.all.all(vessel => Reading { vessel, heading: @answer.heading }.pattern() != seen)
}

pub const readings_to_clear = 2

// A miss, and how many more times she has to read its pattern right before it's forgotten.
pub data Trouble { miss: Attempt, owed: Int }

pub fn Trouble.pattern(self) -> Pattern { @miss.truth.pattern() }

// The troubles are listed from the oldest to the newest.
pub type Troubles { pub readonly open: List<Trouble> }
  // No valid reading is ever held against her.
  claim every trouble in @open { not trouble.miss.is_right() }
  claim every trouble in @open { 1 <= trouble.owed <= readings_to_clear }

pub fn Troubles.after(attempts: [Attempt]) -> Troubles {
  claim if attempts.all(attempt => attempt.is_right()) { result.open.is_empty() }
  claim if attempts.last() is some(miss) and not miss.is_right() {
    result.open.last() == Trouble { miss, owed: readings_to_clear }
  }

  var troubles = Troubles { open: [] }
  for attempt in attempts { troubles.learn(attempt) }
  troubles
}

fn Troubles.learn(edit self, attempt: Attempt) {
  // A right answer never brings a new trouble, or makes one worse.
  claim if attempt.is_right() {
    every trouble in @open {
      any earlier in old @open {
        earlier.miss == trouble.miss and earlier.owed >= trouble.owed
      }
    }
  }

  claim if not attempt.is_right() {
    @open.last() == Trouble { miss: attempt, owed: readings_to_clear }
  }

  seen = attempt.truth.pattern()
  if attempt.is_right() {
    @open = @open.map(trouble => credited(trouble, seen)).filter(trouble => trouble.owed > 0)
  } else {
    @open = @open.filter(trouble => trouble.pattern() != seen)
    @open.push(Trouble { miss: attempt, owed: readings_to_clear })
  }
}

fn credited(trouble: Trouble, seen: Pattern) -> Trouble {
  Trouble {
    ..trouble,
    owed: if trouble.pattern() == seen { trouble.owed - 1 } else { trouble.owed },
  }
}
