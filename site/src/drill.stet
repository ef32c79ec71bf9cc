// The state of the drill: the watch that's under way, and the answer that she's putting together.
import ./rules/compass { Heading }
import ./rules/fleet { Vessel }
import ./rules/meetings { Chance }
import ./rules/open_meetings
import ./rules/questions { Dice, Question }
import ./rules/sighting { Pattern, Reading }
import ./rules/steering { Action }
import ./rules/troubles
import ./rules/watch { Helm, Watch }
import ./saved

// A newcomer starts with lights that have something to read in them, and not with a single dot.
const opening = Question {
  truth: Reading { vessel: :ship, heading: 130 },
  chance: Chance { is_astern: false, wind: :port },
}

// This many throws make it all but certain that one of them has new lights, even when two in three
// are of the meeting that was just revealed.
const throw_count = 48

pub var current = Watch(first_question())
pub var vessel: Vessel? = none
pub var heading: Heading = 0
pub var action: Action? = none

pub live meeting = saved.mode.boat.map(boat => @current.meeting(boat))

pub fn name(chosen: Vessel) {
  if not @current.is_crossed_out(chosen) { @vessel = chosen }
}

pub fn turn(chosen: Heading) { @heading = chosen }
pub fn steer(chosen: Action) { @action = chosen }

pub fn take_hint() {
  claim never uses Storage.set

  @current.take_hint(u32(Random.below(4_294_967_296)))
  if @vessel is some(named) and @current.is_crossed_out(named) { @vessel = none }
}

pub fn call_dawn() {
  named = @vessel else return
  var helm: Helm? = none
  if saved.mode.boat is some(boat) {
    chosen = @action else return
    helm = Helm { boat, action: chosen }
  }

  entry = @current.answer(Reading { vessel: named, heading: @heading }, helm: helm) else return
  saved.record(entry)
  settle()
}

pub fn move_on() {
  if settle.running or @current.stage == :night { return }
  @current.move_on(next_question(lights_on_show()))
  clear_answer()
  settle()
}

pub fn start_afresh() {
  saved.clear()
  @current = Watch(next_question(lights_on_show()))
  clear_answer()
}

fn clear_answer() {
  @vessel = none
  @heading = 0
  @action = none
}

// Each stage's button appears where the last one was, so a double click would skip a stage.
action settle() {
  restart if running

  await sleep(400ms)
}

fn first_question() -> Question {
  latest = saved.attempts.last() else return opening
  next_question(latest.truth.pattern())
}

fn lights_on_show() -> Pattern { sighting.pattern_of(@current.dots()) }

fn next_question(last_seen: Pattern?) -> Question {
  questions.next(
    troubles.due(saved.open_troubles),
    open_meetings.due(saved.open_meetings, saved.mode.boat),
    last_seen,
    List.filled_by(throw_count, _ => throw_dice()),
  )
}

fn throw_dice() -> Dice {
  Dice {
    review: die(),
    kind: die(),
    trouble: die(),
    reason: die(),
    vessel: die(),
    face: die(),
    heading: die(),
    place: die(),
    wind: die(),
  }
}

fn die() -> u16 { u16(Random.below(65_536)) }
