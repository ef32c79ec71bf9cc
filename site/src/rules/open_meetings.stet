// The meetings in which the student took a wrong action, and has yet to take the right one twice.
import json { Json }
import ./backlog { Backlog, Debt }
import ./meetings { Boat, Meeting }
import ./steering { Decision }

// A wrong action, and how many right ones are still owed in its meeting.
pub data OpenMeeting { mistake: Decision, owed: Int }
pub OpenMeeting is Json

pub OpenMeeting is Debt {
  Answer = Decision
  fn answer(self) -> Decision { @mistake }
  fn times_owed(self) -> Int { @owed }
  fn of(answer: Decision, owed: Int) -> OpenMeeting { OpenMeeting { mistake: answer, owed } }
}

pub type OpenMeetings = Backlog<OpenMeeting>

pub fn OpenMeeting.meeting(self) -> Meeting { @mistake.meeting() }

// The mistakes whose meetings are reviewed in this boat, from the oldest to the newest.
pub fn due(meetings: OpenMeetings, boat: Boat?) -> List<Decision> {
  spec own = meetings.open.filter(it => it.mistake.boat == boat).map(it => it.mistake)
  claim result == own[max(own.size - 5, 0)..]
  claim if boat is none { result.is_empty() }

  backlog.due_among(meetings.open.filter(it => it.mistake.boat == boat).map(it => it.mistake))
}
