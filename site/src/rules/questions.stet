// Chooses the next question. The random numbers are passed in, so the choice can be proved.
import ./attempts { Attempt }
import ./compass { Heading }
import ./fleet { Vessel }
import ./meetings { Boat, Chance, meeting_of }
import ./sighting { Pattern, Reading }
import ./steering { Decision }
import ./troubles { Troubles }

// Why a question was asked. It's the same pattern as one that she missed, the lookalike that she
// took it for, any vessel at the angle that she misjudged, or a meeting that she got wrong.
pub type Reason = fresh | missed_pattern | lookalike | missed_angle | missed_meeting(Boat)
pub data Question { truth: Reading, chance: Chance, reason: Reason = :fresh }

// A random number for each choice that's made.
pub data Dice {
  review: u16,
  kind: u16,
  trouble: u16,
  reason: u16,
  vessel: u16,
  face: u16,
  heading: u16,
  place: u16,
  wind: u16,
}

const nudge_steps = 4

const under_way: List<Vessel> = Vessel.all.filter(vessel => not vessel.is_anchored())

// Takes the first throw that doesn't repeat the lights that she has just been shown the answer to.
// `misses` and `mistakes` are those that are due for review, from the oldest to the newest.
pub fn next(
  misses: [Attempt],
  mistakes: [Decision],
  last_seen: Pattern?,
  throws: [Dice],
) -> Question {
  require not throws.is_empty()
  spec has_new_lights = throws.any(it => ask(misses, mistakes, it).truth.pattern() != last_seen)
  claim if has_new_lights { result.truth.pattern() != last_seen }

  // It's the question of one throw, and only throws that repeat those lights are passed over.
  claim any taken in 0..throws.size {
    is_called_for(result, misses, mistakes, throws[taken])
      and every it in throws[..taken] { ask(misses, mistakes, it).truth.pattern() == last_seen }
  }

  claim match result.reason {
    :fresh => true
    :missed_meeting(_) => any mistake in mistakes { is_repeat_of(result, mistake) }
    else => any miss in misses { is_review_of(result, miss) }
  }

  dice =
    throws.first_where(it => ask(misses, mistakes, it).truth.pattern() != last_seen) else throws[0]
  ask(misses, mistakes, dice)
}

fn ask(misses: [Attempt], mistakes: [Decision], dice: Dice) -> Question {
  claim is_called_for(result, misses, mistakes, dice)

  is_review = dice.review % 3 != 0
  if is_review and not mistakes.is_empty() and (misses.is_empty() or dice.kind % 2 == 0) {
    return repeat(mistakes[dice.trouble % mistakes.size], dice)
  }

  if not is_review or misses.is_empty() {
    return Question { truth: fresh_reading(dice), chance: chance_thrown(dice) }
  }

  review(misses[misses.size - 1 - dice.trouble % misses.size], dice)
}

// Two throws in three go back to a mistake, so long as there is one. Meetings and patterns share
// those evenly, and so do all that are due of each kind.
spec fn is_called_for(
  question: Question,
  misses: [Attempt],
  mistakes: [Decision],
  dice: Dice,
) -> Bool {
  is_meetings_turn = misses.is_empty() or dice.kind % 2 == 0
  if mistakes.size > 0 and dice.review % 3 != 0 and is_meetings_turn {
    return is_repeat_of(question, mistakes[dice.trouble % mistakes.size])
  }

  if question.chance != chance_thrown(dice) { return false }
  count = misses.size
  if count == 0 or dice.review % 3 == 0 { return question.reason == :fresh }
  miss = misses[count - 1 - dice.trouble % count]
  question.reason == reason_thrown(miss, dice) and is_review_of(question, miss)
}

spec fn is_repeat_of(question: Question, mistake: Decision) -> Bool {
  question.reason == :missed_meeting(mistake.boat)
    and meeting_of(question.truth.pattern(), mistake.boat, question.chance) == mistake.meeting()
}

// Half of the reviews are of the pattern itself. A quarter are of the angle, if she misjudged it.
spec fn reason_thrown(miss: Attempt, dice: Dice) -> Reason {
  if dice.reason % 4 < 2 { return :missed_pattern }
  if dice.reason % 4 == 2 and miss.is_angle_missed() { :missed_angle } else { :lookalike }
}

// A review is within 20° of what she got wrong.
spec fn is_review_of(question: Question, miss: Attempt) -> Bool {
  match question.reason {
    :missed_pattern => is_close(question.truth, miss.truth)
    :lookalike => is_close(question.truth, miss.answer)
    :missed_angle => miss.is_angle_missed()
      and not question.truth.vessel.is_anchored()
      and compass.degrees_apart(question.truth.heading, miss.truth.heading) <= 20
    :fresh | :missed_meeting(_) => false
  }
}

spec fn is_close(a: Reading, b: Reading) -> Bool {
  a.vessel == b.vessel
    and a.pattern() == b.pattern()
    and compass.degrees_apart(a.heading, b.heading) <= 20
}

// None of the five newest misses is shut out: some throws bring back its pattern, and some the
// lights that it was taken for. `age` counts back from the newest miss.
pub proof fn recent_misses_come_back(
  backlog: Troubles,
  mistakes: [Decision],
  age: Size,
  last_seen: Pattern?,
  throws: [Dice],
) {
  require age < min(backlog.open.size, 5)
  require not throws.is_empty() and throws[0].review % 3 != 0 and throws[0].trouble == age
  require mistakes.is_empty() or throws[0].kind % 2 == 1

  spec miss = backlog.open[backlog.open.size - 1 - age].miss
  spec asked = next(troubles.due(backlog), mistakes, last_seen, throws).truth.pattern()
  claim if throws[0].reason % 4 == 0 and miss.truth.pattern() != last_seen {
    asked == miss.truth.pattern()
  }

  claim if throws[0].reason % 4 == 3 and miss.answer.pattern() != last_seen {
    asked == miss.answer.pattern()
  }
}

fn review(miss: Attempt, dice: Dice) -> Question {
  claim result.reason == reason_thrown(miss, dice)
  claim is_review_of(result, miss)

  chance = chance_thrown(dice)
  match dice.reason % 4 {
    0 | 1 => Question { truth: nudged(miss.truth, dice), chance, reason: :missed_pattern }
    2 if miss.is_angle_missed() => {
      vessel = under_way[dice.vessel % under_way.size]
      Question {
        truth: nudged(Reading { ..miss.truth, vessel }, dice),
        chance,
        reason: :missed_angle,
      }
    }
    else => Question { truth: nudged(miss.answer, dice), chance, reason: :lookalike }
  }
}

fn repeat(mistake: Decision, dice: Dice) -> Question {
  claim is_repeat_of(result, mistake)

  Question {
    truth: nudged(mistake.truth, dice),
    chance: mistake.chance,
    reason: :missed_meeting(mistake.boat),
  }
}

// This has dice of its own, so that it says nothing of the vessel.
fn chance_thrown(dice: Dice) -> Chance {
  Chance {
    is_astern: dice.place % 3 == 0,
    wind: if dice.wind % 2 == 0 { :port } else { :starboard },
  }
}

// Turns a vessel a little, so that she learns the pattern and not one picture of it.
fn nudged(reading: Reading, dice: Dice) -> Reading {
  claim is_close(result, reading)

  steps = Int(dice.heading) % (2 * nudge_steps + 1) - nudge_steps
  turned = Reading { ..reading, heading: compass.turned(reading.heading, steps) }
  if turned.pattern() == reading.pattern() { turned } else { reading }
}

// An even spread of headings would almost never show a vessel head-on, which is the view that
// matters most, so a face is chosen first.
fn fresh_reading(dice: Dice) -> Reading {
  heading = match dice.face % 6 {
    0 => 180
    1 => heading_among(295, 65, dice)
    2 | 3 => heading_among(70, 175, dice)
    else => heading_among(185, 290, dice)
  }

  Reading { vessel: Vessel.all[dice.vessel % Vessel.all.size], heading }
}

fn heading_among(first: Heading, last: Heading, dice: Dice) -> Heading {
  count = (last - first).floor_mod(360) / compass.step + 1
  compass.turned(first, dice.heading % count)
}
