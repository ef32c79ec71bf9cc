// A watch is a round of eight sightings, one for each bell.
import ./questions { Question }
import ./sighting { Reading }
import ./troubles { Attempt }

pub const length = 8

pub type Stage = night | dawn(Attempt) | over

pub type Watch {
  pub readonly question: Question,
  pub readonly stage: Stage,
  pub readonly attempts: List<Attempt>,
}
  claim @attempts.size <= length
  claim @stage != :night or @attempts.size < length
  // Dawn shows the vessel that was asked about.
  claim if @stage is :dawn(attempt) { attempt.truth == @question.truth }

pub fn Watch.new(question: Question) -> Watch { Watch { question, stage: :night, attempts: [] } }

// Returns none if the hull has been revealed already, since each question is answered only once.
pub fn Watch.answer(edit self, answer: Reading) -> Attempt? {
  claim (result is none) == (old @stage != :night)
  claim match result {
    some(attempt) => attempt == Attempt { truth: old @question.truth, answer }
      and @attempts == old @attempts + [attempt]
      and @stage == :dawn(attempt)
    none => identical(self, old self)
  }

  if @stage != :night { return none }
  attempt = Attempt { truth: @question.truth, answer }
  @attempts.push(attempt)
  @stage = :dawn(attempt)
  attempt
}

// Goes on to the next night, to the end of the watch, or from there to a new watch.
pub fn Watch.move_on(edit self, next: Question) {
  // A question can't be skipped.
  claim if old @stage == :night { identical(self, old self) }

  match @stage {
    :night => {}
    :dawn(_) if @attempts.size == length => @stage = :over
    :dawn(_) => self = Watch { question: next, stage: :night, attempts: @attempts }
    :over => self = Watch(next)
  }
}

// Which sighting she's on, counting from 1.
pub fn Watch.bell(self) -> Int {
  if @stage == :night { @attempts.size + 1 } else { @attempts.size }
}

test "a watch ends after eight answers, however often each is given" {
  question = Question { truth: Reading { vessel: :ship, heading: 90 } }
  var watch = Watch(question)
  for bell in 1..=8 {
    expect watch.bell() == bell
    expect watch.answer(question.truth) is not none
    expect watch.answer(question.truth) is none
    expect watch.bell() == bell
    watch.move_on(question)
  }

  expect watch.stage == :over and watch.attempts.size == 8
  watch.move_on(question)
  expect watch.stage == :night and watch.bell() == 1
}
