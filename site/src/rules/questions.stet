// Chooses the next question. The random numbers are passed in, so the choice can be proved.
import ./compass { Heading }
import ./fleet { Vessel }
import ./sighting { Pattern, Reading }
import ./troubles { Attempt, Troubles }

// Why a question was asked. It's the same pattern as one that she missed, the lookalike that she
// took it for, or any vessel at the angle that she misjudged.
pub type Reason = fresh | missed_pattern | lookalike | missed_angle
pub data Question { truth: Reading, reason: Reason = :fresh }

// A random number for each choice that's made.
pub data Dice { review: u16, trouble: u16, reason: u16, vessel: u16, face: u16, heading: u16 }

// Only the newest few troubles are reviewed, so that each comes round soon enough to be remembered.
const troubles_in_play = 5
const nudge_steps = 4

const under_way: List<Vessel> = Vessel.all.filter(vessel => not vessel.is_anchored())

// Takes the first throw that doesn't repeat the lights that she has just been shown the answer to.
pub fn next(troubles: Troubles, last_seen: Pattern?, throws: [Dice]) -> Question {
  require not throws.is_empty()
  claim if result.reason != :fresh {
    any trouble in troubles.open { is_review_of(result, trouble.miss) }
  }

  dice = throws.first_where(it => ask(troubles, it).truth.pattern() != last_seen) else throws[0]
  ask(troubles, dice)
}

fn ask(troubles: Troubles, dice: Dice) -> Question {
  // Two throws in three go back to a mistake, so long as there is one.
  claim (result.reason != :fresh) == (not troubles.open.is_empty() and dice.review % 3 != 0)
  claim if result.reason != :fresh {
    any trouble in troubles.open { is_review_of(result, trouble.miss) }
  }

  count = troubles.open.size
  if count == 0 or dice.review % 3 == 0 { return Question { truth: fresh_reading(dice) } }
  review(troubles.open[count - 1 - dice.trouble % min(count, troubles_in_play)].miss, dice)
}

// A review is within 20° of what she got wrong.
spec fn is_review_of(question: Question, miss: Attempt) -> Bool {
  match question.reason {
    :missed_pattern => is_close(question.truth, miss.truth)
    :lookalike => is_close(question.truth, miss.answer)
    :missed_angle => miss.is_angle_missed()
      and compass.degrees_apart(question.truth.heading, miss.truth.heading) <= 20
    :fresh => false
  }
}

spec fn is_close(a: Reading, b: Reading) -> Bool {
  a.vessel == b.vessel
    and a.pattern() == b.pattern()
    and compass.degrees_apart(a.heading, b.heading) <= 20
}

fn review(miss: Attempt, dice: Dice) -> Question {
  claim is_review_of(result, miss)

  match dice.reason % 4 {
    0 | 1 => Question { truth: nudged(miss.truth, dice), reason: :missed_pattern }
    2 if miss.is_angle_missed() => {
      vessel = under_way[dice.vessel % under_way.size]
      Question { truth: nudged(Reading { ..miss.truth, vessel }, dice), reason: :missed_angle }
    }
    else => Question { truth: nudged(miss.answer, dice), reason: :lookalike }
  }
}

// Turns a vessel a little, so that she learns the pattern and not one picture of it.
fn nudged(reading: Reading, dice: Dice) -> Reading {
  claim is_close(result, reading)

  steps = Int(dice.heading) % (2 * nudge_steps + 1) - nudge_steps
  turned = Reading { ..reading, heading: compass.turned(reading.heading, steps) }
  if turned.pattern() == reading.pattern() { turned } else { reading }
}

// An even spread of headings would almost never show a vessel head-on, which is the view that
// matters most, so a face is chosen first.
fn fresh_reading(dice: Dice) -> Reading {
  heading = match dice.face % 6 {
    0 => 180
    1 => heading_among(295, 65, dice)
    2 | 3 => heading_among(70, 175, dice)
    else => heading_among(185, 290, dice)
  }

  Reading { vessel: Vessel.all[dice.vessel % Vessel.all.size], heading }
}

fn heading_among(first: Heading, last: Heading, dice: Dice) -> Heading {
  count = (last - first).floor_mod(360) / compass.step + 1
  compass.turned(first, dice.heading % count)
}
