// The meetings in which the student has yet to make up for a wrong action.
import json { Json }
import ./meetings { Boat, Meeting }
import ./steering { Decision }

const actions_to_close = 2
const meetings_in_play = 5

// A wrong action, and how many right ones she still owes in its meeting.
pub data OpenMeeting { mistake: Decision, owed: Int }
pub OpenMeeting is Json

pub fn OpenMeeting.meeting(self) -> Meeting { @mistake.meeting() }

pub fn OpenMeeting.is_sound(self) -> Bool {
  not @mistake.is_right() and 1 <= @owed <= actions_to_close
}

// They're listed from the oldest to the newest.
pub type OpenMeetings { pub readonly open: List<OpenMeeting> }
  claim every it in @open { it.is_sound() }
  claim has_no_meeting_twice(@open)

pub spec fn has_no_meeting_twice(open: [OpenMeeting]) -> Bool {
  every later in 0..open.size {
    every earlier in 0..later { open[earlier].meeting() != open[later].meeting() }
  }
}

// This is 0 if the meeting isn't open.
pub spec fn owed_in(open: [OpenMeeting], meeting: Meeting) -> Int {
  open.sum(it => if it.meeting() == meeting { it.owed } else { 0 })
}

// A wrong action makes it two, a right one takes one off, and one in another meeting does nothing.
pub spec fn owed_after(owed: Int, meeting: Meeting, decision: Decision) -> Int {
  if decision.meeting() != meeting { return owed }
  if decision.is_right() { max(owed - 1, 0) } else { 2 }
}

// Takes up a list that was saved, but for any meeting that makes no sense or repeats an earlier
// one.
pub fn OpenMeetings.resumed(saved: [OpenMeeting]) -> OpenMeetings {
  spec sound = saved.filter(it => it.is_sound())
  claim if has_no_meeting_twice(sound) { result.open == sound }
  claim every kept in sound { result.open.any(it => it.meeting() == kept.meeting()) }
  claim every it in result.open { saved.has(it) }

  var open = List<OpenMeeting>()
  for found in saved {
    if not found.is_sound() { continue }
    met = found.meeting()
    if not open.any(earlier => earlier.meeting() == met) { open.push(found) }
  }

  OpenMeetings { open }
}

// The mistakes whose meetings are reviewed in this boat, from the oldest to the newest.
pub fn OpenMeetings.due(self, boat: Boat?) -> List<Decision> {
  spec own = @open.filter(it => it.mistake.boat == boat).map(it => it.mistake)
  claim result == own[max(own.size - 5, 0)..]
  claim if boat is none { result.is_empty() }

  mistakes = @open.filter(it => it.mistake.boat == boat).map(it => it.mistake)
  mistakes[max(mistakes.size - meetings_in_play, 0)..]
}

pub fn OpenMeetings.learn(edit self, decision: Decision) {
  claim every meeting: Meeting {
    owed_in(@open, meeting) == owed_after(owed_in(old @open, meeting), meeting, decision)
  }

  // The other meetings keep their order, and a wrong action makes its own the newest.
  claim @open.filter(it => it.meeting() != decision.meeting())
    == (old @open).filter(it => it.meeting() != decision.meeting())
  claim if not decision.is_right() { @open.last() == OpenMeeting { mistake: decision, owed: 2 } }

  met = decision.meeting()
  if decision.is_right() {
    proof credit_touches_one_meeting(@open, met)
    @open = @open.map(it => credited(it, met)).filter(it => it.owed > 0)
  } else {
    @open = @open.filter(it => it.meeting() != met)
    proof filter_all(@open, it => it.meeting() != met)
    @open.push(OpenMeeting { mistake: decision, owed: actions_to_close })
  }
}

fn credited(open: OpenMeeting, met: Meeting) -> OpenMeeting {
  OpenMeeting { ..open, owed: if open.meeting() == met { open.owed - 1 } else { open.owed } }
}

proof fn credit_touches_one_meeting(open: [OpenMeeting], met: Meeting) {
  require every it in open { 1 <= it.owed <= actions_to_close }
  require has_no_meeting_twice(open)

  spec left = open.map(it => credited(it, met)).filter(it => it.owed > 0)
  claim has_no_meeting_twice(left)
  claim left.filter(it => it.meeting() != met) == open.filter(it => it.meeting() != met)
  claim owed_in(left, met) == max(owed_in(open, met) - 1, 0)
  claim every other: Meeting { other == met or owed_in(left, other) == owed_in(open, other) }

  if not open.is_empty() { credit_touches_one_meeting(open[..open.size - 1], met) }
}
