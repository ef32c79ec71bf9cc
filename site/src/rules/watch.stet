// A watch is a round of eight sightings, one for each bell.
import ./meetings { Boat, Chance, Meeting, meeting_of }
import ./questions { Question }
import ./sighting { Dot, Reading }
import ./steering { Action, Decision }
import ./troubles { Attempt }

pub const length = 8

pub type Stage = night | dawn(Attempt) | over

// Her own boat, and what she does with it.
pub data Helm { boat: Boat, action: Action }

// The two parts of an answer, which are marked apart. With lights only, there's no decision.
pub data Entry { attempt: Attempt, decision: Decision? }

// The question is private, so that no view can give it away. At night they get only its dots
// and its meeting.
pub type Watch {
  question: Question,
  pub readonly stage: Stage,
  pub readonly attempts: List<Attempt>,
  pub readonly decisions: List<Decision?>,
}
  claim @decisions.size == @attempts.size
  claim @attempts.size <= length
  claim @stage != :night or @attempts.size < length
  claim @stage != :over or @attempts.size == length
  // Dawn shows the vessel that was asked about, and the answer that was just given.
  claim if @stage is :dawn(attempt) {
    attempt.truth == @question.truth and @attempts.last() == attempt
  }

pub fn Watch.new(question: Question) -> Watch {
  Watch { question, stage: :night, attempts: [], decisions: [] }
}

pub fn Watch.dots(self) -> List<Dot> { @question.truth.dots() }

pub fn Watch.meeting(self, boat: Boat) -> Meeting {
  // Changing boats keeps the lights, and where they lie.
  claim result.lights == sighting.pattern_of(@dots())
  claim every other: Boat {
    result.place == meeting_of(result.lights, other, @question.chance).place
  }

  meeting_of(@question.truth.pattern(), boat, @question.chance)
}

pub fn Watch.revealed(self) -> Question? {
  claim (result is none) == (@stage == :night)
  claim if result is some(question) { question == @question }

  if @stage == :night { none } else { @question }
}

// Returns none if the hull has been revealed already, since each question is answered only once.
pub fn Watch.answer(edit self, answer: Reading, helm: Helm? = none) -> Entry? {
  claim (result is none) == (old @stage != :night)
  claim match result {
    some(entry) => entry.attempt == Attempt { truth: old @question.truth, answer }
      and @attempts == old @attempts + [entry.attempt]
      and @decisions == old @decisions + [entry.decision]
      and @stage == :dawn(entry.attempt)
    none => identical(self, old self)
  }

  // Her action is judged in the meeting that she was shown.
  claim if result is some(entry) {
    match helm {
      some(it) => entry.decision is some(decision)
        and decision.action == it.action
        and decision.meeting() == (old self).meeting(it.boat)
      none => entry.decision is none
    }
  }

  if @stage != :night { return none }
  attempt = Attempt { truth: @question.truth, answer }
  decision = helm.map(it => Decision {
    truth: @question.truth,
    boat: it.boat,
    chance: @question.chance,
    action: it.action,
  })

  @attempts.push(attempt)
  @decisions.push(decision)
  @stage = :dawn(attempt)
  Entry { attempt, decision }
}

// Goes on to the next night, to the end of the watch, or from there to a new watch.
pub fn Watch.move_on(edit self, next: Question) {
  // A question can't be skipped.
  claim if old @stage == :night { identical(self, old self) }

  // Her answers stay until the watch is over, which is after the eighth.
  claim if old @stage is :dawn(_) {
    @attempts == old @attempts
      and @decisions == old @decisions
      and @stage == if @attempts.size == 8 { :over } else { :night }
  }

  claim if old @stage == :over { @stage == :night and @attempts.is_empty() }
  claim if old @stage != :night and @stage == :night { @question == next }

  match @stage {
    :night => {}
    :dawn(_) if @attempts.size == length => @stage = :over
    :dawn(_) => self = Watch { ..self, question: next, stage: :night }
    :over => self = Watch(next)
  }
}

// The dots that she was shown are the ones by which her reading is marked, whatever her action.
pub fn marks_what_was_shown(take watch: Watch, answer: Reading, helm: Helm?) -> Bool {
  claim result

  shown = watch.dots()
  entry = watch.answer(answer, helm: helm) else return true
  entry.attempt.is_right() == answer.fits(sighting.pattern_of(shown))
}

// Which sighting she's on, counting from 1.
pub fn Watch.bell(self) -> Int {
  if @stage == :night { @attempts.size + 1 } else { @attempts.size }
}

test "a watch ends after eight answers, however often each is given" {
  question = Question {
    truth: Reading { vessel: :ship, heading: 90 },
    chance: Chance { is_astern: false, wind: :port },
  }

  var watch = Watch(question)
  for bell in 1..=8 {
    expect watch.bell() == bell
    expect watch.answer(question.truth) is not none
    expect watch.answer(question.truth) is none
    expect watch.bell() == bell
    watch.move_on(question)
  }

  expect watch.stage == :over and watch.attempts.size == 8
  watch.move_on(question)
  expect watch.stage == :night and watch.bell() == 1
}
