// All that the drill remembers of the student: the latest answers, and the misses and meetings that
// are still open, however long ago they were opened.
import json { Json }
import ./attempts { Attempt }
import ./backlog { Debt, owed_after, owed_after_all, owed_on }
import ./meetings { Meeting }
import ./open_meetings { OpenMeeting, OpenMeetings }
import ./sighting { Pattern }
import ./steering { Decision }
import ./troubles { Trouble, Troubles }

pub const capacity = 500

// One answer. Its two parts are marked apart, and with lights only, there's no decision.
pub data Entry { attempt: Attempt, decision: Decision? }

// `age` is how many answers have come since, with an action or without.
pub data Logged { decision: Decision, age: Age }
pub Logged is Json

pub type Age = Int where 0 <= it < capacity

// The attempts are listed from the oldest to the newest. `carried` has what was still open before
// the first of them, so that a miss isn't forgiven just for being old.
//
// The actions are kept apart from the attempts, so that neither a wrong one nor a damaged one can
// touch a reading. `meetings` has those that are open now.
pub data Logbook {
  attempts: List<Attempt> = [],
  carried: List<Trouble> = [],
  actions: List<Logged> = [],
  meetings: List<OpenMeeting> = [],
}

pub Logbook is Json

pub fn Logbook.open_troubles(self) -> Troubles {
  claim if @attempts.last() is some(miss) and not miss.is_right() {
    result.open.last() == Trouble { miss, owed: 2 }
  }

  Troubles.after(@attempts, carried: @carried)
}

pub fn Logbook.open_meetings(self) -> OpenMeetings { OpenMeetings.resumed(@meetings) }

pub fn Logbook.record(edit self, entry: Entry) {
  claim @attempts == (old @attempts + [entry.attempt])[max(old @attempts.size + 1 - capacity, 0)..]

  // What's owed changes by this answer alone, even if an old one has to make room for it.
  claim every pattern: Pattern {
    owed_on(@open_troubles().open, pattern)
      == owed_after(owed_on((old self).open_troubles().open, pattern), pattern, entry.attempt)
  }

  // An action is forgotten along with its attempt.
  spec kept = (old @actions).filter(it => it.age < 499).map(it => it.decision)
  claim @actions.map(it => it.decision)
    == if entry.decision is some(made) { kept + [made] } else { kept }
  claim match entry.decision {
    none => @meetings == old @meetings
    some(made) => every meeting: Meeting {
      owed_on(@open_meetings().open, meeting)
        == owed_after(owed_on((old self).open_meetings().open, meeting), meeting, made)
    }
  }

  @add_attempt(entry.attempt)
  @age_actions()
  if entry.decision is some(made) { @add_action(made) }
}

fn Logbook.add_attempt(edit self, attempt: Attempt) {
  claim @actions == old @actions and @meetings == old @meetings
  claim every pattern: Pattern {
    owed_on(@open_troubles().open, pattern)
      == owed_after(owed_on((old self).open_troubles().open, pattern), pattern, attempt)
  }

  @attempts.push(attempt)
  if @attempts.size <= capacity { return }
  excess = @attempts.size - capacity
  prove every pattern: Pattern {
    every owed: Int {
      owed_after_all(owed, pattern, @attempts) == owed_after_all(
        owed_after_all(owed, pattern, @attempts[..excess]),
        pattern,
        @attempts[excess..],
      )
    }
  } by {
    backlog.answers_can_be_split(owed, pattern, @attempts[..excess], @attempts[excess..])
  }

  @carried = Troubles.after(@attempts[..excess], carried: @carried).open

  // Every miss that is carried is sound, so none is dropped when the list is taken up again.
  proof filter_all(@carried, it => it.is_sound())
  @attempts.remove_range(0, excess)
}

fn Logbook.age_actions(edit self) {
  @actions =
    @actions.filter(it => it.age + 1 < capacity).map(it => Logged { ..it, age: it.age + 1 })
}

fn Logbook.add_action(edit self, made: Decision) {
  claim @attempts == old @attempts and @carried == old @carried

  // The other meetings keep their order, and a wrong action makes its own the newest.
  claim @meetings.filter(it => it.meeting() != made.meeting())
    == (old self).open_meetings().open.filter(it => it.meeting() != made.meeting())
  claim if not made.is_right() { @meetings.last() == OpenMeeting { mistake: made, owed: 2 } }

  @actions.push(Logged { decision: made, age: 0 })
  var learned = @open_meetings()
  learned.learn(made)
  @meetings = learned.open
  proof filter_all(@meetings, it => it.is_sound())
}
