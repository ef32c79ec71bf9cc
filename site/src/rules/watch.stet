// A watch is a round of eight sightings, one for each bell.
import ./attempts { Attempt }
import ./fleet { Vessel }
import ./hints
import ./logbook { Entry }
import ./meetings { Boat, Chance, Meeting, meeting_of }
import ./questions { Question }
import ./sighting { Dot, Reading }
import ./steering { Action, Decision }

pub const length = 8
const hints_allowed = 2

pub type Stage = night | dawn(Entry) | over

// Her own boat, and what she does with it.
pub data Helm { boat: Boat, action: Action }

// The question is private, so that no view can give it away. At night they get only its dots
// and its meeting.
pub type Watch {
  question: Question,
  pub readonly stage: Stage,
  pub readonly entries: List<Entry>,
  // What a hint has crossed out in this sighting.
  pub readonly crossed_out: List<Vessel>?,
  pub readonly hints_used: Int,
}
  claim @entries.size <= length
  claim @stage != :night or @entries.size < length
  claim @stage != :over or @entries.size == length
  // Dawn shows the vessel that was asked about, and the answer that was just given.
  claim if @stage is :dawn(entry) {
    entry.attempt.truth == @question.truth and @entries.last() == entry
  }
  claim 0 <= @hints_used <= 2
  // A hint never takes away the real type, or any other that she could rightly name.
  claim if @crossed_out is some(types) {
    not types.has(@question.truth.vessel)
      and every vessel in types { hints.never_fits(vessel, @question.truth.pattern()) }
  }

pub fn Watch.new(question: Question) -> Watch {
  claim result.hints_left() == 2 and result.can_hint()

  Watch { question, stage: :night, entries: [], crossed_out: none, hints_used: 0 }
}

pub fn Watch.dots(self) -> List<Dot> { @question.truth.dots() }

pub fn Watch.meeting(self, boat: Boat) -> Meeting {
  // Changing boats keeps the lights, and where they lie.
  claim result.lights == sighting.pattern_of(@dots())
  claim every other: Boat {
    result.place == meeting_of(result.lights, other, @question.chance).place
  }

  meeting_of(@question.truth.pattern(), boat, @question.chance)
}

pub fn Watch.revealed(self) -> Question? {
  claim (result is none) == (@stage == :night)
  claim if result is some(question) { question == @question }

  if @stage == :night { none } else { @question }
}

pub fn Watch.hints_left(self) -> Int { hints_allowed - @hints_used }

pub fn Watch.can_hint(self) -> Bool {
  claim result == (@stage == :night and @crossed_out is none and @hints_used < 2)

  @stage == :night and @crossed_out is none and @hints_left() > 0
}

pub fn Watch.is_crossed_out(self, vessel: Vessel) -> Bool {
  @crossed_out is some(types) and types.has(vessel)
}

pub fn Watch.take_hint(edit self, seed: u32) {
  // It changes nothing else, so the question and the marks stay as they were.
  claim if (old self).can_hint() {
    identical(self, Watch { ..old self, crossed_out: @crossed_out, hints_used: @hints_used })
      and @hints_used == old @hints_used + 1
      and @crossed_out == hints.cross_out(sighting.pattern_of(@dots()), seed)
  } else {
    identical(self, old self)
  }

  if not @can_hint() { return }
  @crossed_out = hints.cross_out(@question.truth.pattern(), seed)
  @hints_used += 1
}

// Returns none if the hull has been revealed already, since each question is answered only once.
pub fn Watch.answer(edit self, answer: Reading, helm: Helm? = none) -> Entry? {
  claim (result is none) == (old @stage != :night)
  claim match result {
    some(entry) => entry.attempt == Attempt { truth: old @question.truth, answer }
      and @entries == old @entries + [entry]
      and @stage == :dawn(entry)
    none => identical(self, old self)
  }

  claim @hints_used == old @hints_used and @crossed_out == old @crossed_out

  // Her action is judged in the meeting that she was shown.
  claim if result is some(entry) {
    match helm {
      some(it) => entry.decision is some(decision)
        and decision.action == it.action
        and decision.meeting() == (old self).meeting(it.boat)
      none => entry.decision is none
    }
  }

  if @stage != :night { return none }
  attempt = Attempt { truth: @question.truth, answer }
  decision = helm.map(it => Decision {
    truth: @question.truth,
    boat: it.boat,
    chance: @question.chance,
    action: it.action,
  })

  entry = Entry { attempt, decision }
  @entries.push(entry)
  @stage = :dawn(entry)
  entry
}

// Goes on to the next night, to the end of the watch, or from there to a new watch.
pub fn Watch.move_on(edit self, next: Question) {
  // A question can't be skipped.
  claim if old @stage == :night { identical(self, old self) }

  // Her answers stay until the watch is over, which is after the eighth.
  claim if old @stage is :dawn(_) {
    @entries == old @entries and @stage == if @entries.size == 8 { :over } else { :night }
  }

  claim if old @stage == :over { @stage == :night and @entries.is_empty() }
  claim if old @stage != :night and @stage == :night { @question == next and @crossed_out is none }

  // Only a new watch gives her hints back.
  claim @hints_used == if old @stage == :over { 0 } else { old @hints_used }

  match @stage {
    :night => {}
    :dawn(_) if @entries.size == length => @stage = :over
    :dawn(_) => self = Watch { ..self, question: next, stage: :night, crossed_out: none }
    :over => self = Watch(next)
  }
}

// The dots that she was shown are the ones by which her reading is marked, whatever her action.
pub proof fn marks_what_was_shown(watch: Watch, answer: Reading, helm: Helm?) {
  claim is_marked_by_its_dots(watch, answer, helm)
}

spec fn is_marked_by_its_dots(watch: Watch, answer: Reading, helm: Helm?) -> Bool {
  var answered = watch
  entry = answered.answer(answer, helm: helm) else return true
  entry.attempt.is_right() == answer.fits(sighting.pattern_of(watch.dots()))
}

// Which sighting she's on, counting from 1.
pub fn Watch.bell(self) -> Int {
  if @stage == :night { @entries.size + 1 } else { @entries.size }
}

test "a watch ends after eight answers, however often each is given" {
  question = Question {
    truth: Reading { vessel: :ship, heading: 90 },
    chance: Chance { is_astern: false, wind: :port },
  }

  var watch = Watch(question)
  for bell in 1..=8 {
    expect watch.bell() == bell
    expect watch.answer(question.truth) is not none
    expect watch.answer(question.truth) is none
    expect watch.bell() == bell
    watch.move_on(question)
  }

  expect watch.stage == :over and watch.entries.size == 8
  watch.move_on(question)
  expect watch.stage == :night and watch.bell() == 1
}

test "a sighting takes one hint and a watch two, however often she asks" {
  question = Question {
    truth: Reading { vessel: :trawler, heading: 120 },
    chance: Chance { is_astern: false, wind: :port },
  }

  var watch = Watch(question)
  for bell in 1..=8 {
    expect watch.crossed_out is none
    if bell >= 2 { watch.take_hint(1) }
    first = copy watch.crossed_out
    if bell >= 2 { watch.take_hint(2) }
    expect watch.crossed_out == first and (first is not none) == (bell is 2 | 3)
    _ = watch.answer(question.truth)
    watch.take_hint(3)
    expect watch.hints_used == min(bell - 1, 2)
    watch.move_on(question)
  }

  watch.move_on(question)
  expect watch.hints_left() == 2 and watch.can_hint()
}
