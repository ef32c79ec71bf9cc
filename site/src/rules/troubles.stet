// What the drill learns from the student's answers: the patterns that she has yet to get the
// better of.
import json { Json }
import ./attempts { Attempt }
import ./sighting { Pattern }

pub const readings_to_clear = 2

// A miss, and how many more times she has to read its pattern right before it's forgotten.
pub data Trouble { miss: Attempt, owed: Int }
pub Trouble is Json

pub fn Trouble.pattern(self) -> Pattern { @miss.truth.pattern() }

// It was a miss when only the usual lamps were accepted, and fits now.
pub fn Trouble.is_forgiven(self) -> Bool {
  @miss.is_right() and @miss.answer.pattern() != @pattern()
}

// The troubles are listed from the oldest to the newest.
pub type Troubles { pub readonly open: List<Trouble> }
  // No valid reading is ever held against her.
  claim every trouble in @open { not trouble.miss.is_right() }
  claim every trouble in @open { 1 <= trouble.owed <= readings_to_clear }
  claim has_no_pattern_twice(@open)

pub spec fn has_no_pattern_twice(open: [Trouble]) -> Bool {
  every later in 0..open.size {
    every earlier in 0..later { open[earlier].pattern() != open[later].pattern() }
  }
}

// How many more times she has to read this pattern right, which is 0 if it isn't open.
pub spec fn owed_on(open: [Trouble], pattern: Pattern) -> Int {
  open.sum(trouble => if trouble.pattern() == pattern { trouble.owed } else { 0 })
}

spec fn apart_from(open: [Trouble], pattern: Pattern) -> [Trouble] {
  open.filter(trouble => trouble.pattern() != pattern)
}

// What one answer does to the readings that are owed on a pattern. A miss makes it two, a right
// reading takes one off, and an answer about other lights changes nothing.
pub spec fn owed_after_one(owed: Int, pattern: Pattern, attempt: Attempt) -> Int {
  if attempt.truth.pattern() != pattern { return owed }
  if attempt.is_right() { max(owed - 1, 0) } else { 2 }
}

pub spec fn owed_after_all(owed: Int, pattern: Pattern, attempts: [Attempt]) -> Int {
  newest = attempts.last() else return owed
  owed_after_one(owed_after_all(owed, pattern, attempts[..attempts.size - 1]), pattern, newest)
}

// Takes up a list that was saved, but for any miss that would break the claims of Troubles, as one
// might after damage or a change to the marking.
pub fn Troubles.resumed(saved: [Trouble]) -> Troubles {
  spec sound = saved.filter(it => not it.miss.is_right() and 1 <= it.owed <= readings_to_clear)
  claim if has_no_pattern_twice(sound) { result.open == sound }

  // Whatever else is in the list, a sound miss's pattern stays open, and none is made up.
  claim every trouble in sound { result.open.any(it => it.pattern() == trouble.pattern()) }
  claim every trouble in result.open { saved.has(trouble) }

  var open = List<Trouble>()
  for trouble in saved {
    if trouble.miss.is_right() or not (1 <= trouble.owed <= readings_to_clear) { continue }
    seen = trouble.pattern()
    if not open.any(earlier => earlier.pattern() == seen) { open.push(trouble) }
  }

  Troubles { open }
}

pub fn Troubles.after(attempts: [Attempt], carried: [Trouble] = []) -> Troubles {
  spec start = Troubles.resumed(carried)
  claim every pattern: Pattern {
    owed_on(result.open, pattern) == owed_after_all(owed_on(start.open, pattern), pattern, attempts)
  }

  claim if carried.is_empty() and attempts.all(attempt => attempt.is_right()) {
    result.open.is_empty()
  }

  claim if attempts.last() is some(miss) and not miss.is_right() {
    result.open.last() == Trouble { miss, owed: readings_to_clear }
  }

  var troubles = Troubles.resumed(carried)
  for attempt in attempts { troubles.learn(attempt) }
  troubles
}

fn Troubles.learn(edit self, attempt: Attempt) {
  claim every pattern: Pattern {
    owed_on(@open, pattern) == owed_after_one(owed_on(old @open, pattern), pattern, attempt)
  }

  // Right or wrong, it leaves the misses of other patterns as they were, and in their order.
  claim apart_from(@open, attempt.truth.pattern()) == apart_from(old @open, attempt.truth.pattern())

  // A right answer never brings a new trouble, or makes one worse.
  claim if attempt.is_right() {
    every trouble in @open {
      any earlier in old @open {
        earlier.miss == trouble.miss and earlier.owed >= trouble.owed
      }
    }
  }

  claim if not attempt.is_right() {
    @open.last() == Trouble { miss: attempt, owed: readings_to_clear }
  }

  seen = attempt.truth.pattern()
  if attempt.is_right() {
    proof credit_touches_one_pattern(@open, seen)
    @open = @open.map(trouble => credited(trouble, seen)).filter(trouble => trouble.owed > 0)
  } else {
    @open = @open.filter(trouble => trouble.pattern() != seen)
    proof filter_all(@open, trouble => trouble.pattern() != seen)
    @open.push(Trouble { miss: attempt, owed: readings_to_clear })
  }
}

fn credited(trouble: Trouble, seen: Pattern) -> Trouble {
  Trouble {
    ..trouble,
    owed: if trouble.pattern() == seen { trouble.owed - 1 } else { trouble.owed },
  }
}

// This is what lets the logbook sum up its oldest answers, and go on from there.
pub proof fn answers_can_be_split(
  owed: Int,
  pattern: Pattern,
  first: [Attempt],
  second: [Attempt],
) {
  claim owed_after_all(owed, pattern, first + second)
    == owed_after_all(owed_after_all(owed, pattern, first), pattern, second)

  if not second.is_empty() {
    answers_can_be_split(owed, pattern, first, second[..second.size - 1])
  }
}

// However she answers in between, a miss isn't forgotten until she has read it right twice.
pub proof fn no_miss_is_forgotten_early(earlier: [Attempt], miss: Attempt, later: [Attempt]) {
  require not miss.is_right()

  spec seen = miss.truth.pattern()
  claim owed_after_all(0, seen, earlier + [miss] + later)
    >= 2 - later.count(attempt => attempt.is_right() and attempt.truth.pattern() == seen)

  if not later.is_empty() {
    no_miss_is_forgotten_early(earlier, miss, later[..later.size - 1])
  }
}

proof fn credit_touches_one_pattern(open: [Trouble], seen: Pattern) {
  require every trouble in open { 1 <= trouble.owed <= readings_to_clear }
  require has_no_pattern_twice(open)

  spec left = open.map(trouble => credited(trouble, seen)).filter(trouble => trouble.owed > 0)
  claim has_no_pattern_twice(left)
  claim apart_from(left, seen) == apart_from(open, seen)
  claim owed_on(left, seen) == max(owed_on(open, seen) - 1, 0)
  claim every pattern: Pattern {
    pattern == seen or owed_on(left, pattern) == owed_on(open, pattern)
  }

  if not open.is_empty() { credit_touches_one_pattern(open[..open.size - 1], seen) }
}
