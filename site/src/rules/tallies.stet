// Adds up which types and which angles the student confuses.
import ./attempts { Attempt }
import ./compass { Heading }
import ./fleet { Vessel }
import ./steering { Decision }

// The side of a vessel that's turned to the viewer, in eighths of a circle clockwise from the bow.
pub table Aspect    | label: Str {
  bow               | "Bow"
  starboard_bow     | "Starboard bow"
  starboard_beam    | "Starboard beam"
  starboard_quarter | "Starboard quarter"
  stern             | "Stern"
  port_quarter      | "Port quarter"
  port_beam         | "Port beam"
  port_bow          | "Port bow"
}

pub fn Aspect.bearing(self) -> Int { Int(self) * 45 }

pub fn aspect_of(heading: Heading) -> Aspect {
  claim compass.degrees_apart(result.bearing(), compass.viewer_bearing(heading)) <= 22

  Aspect.all[(compass.viewer_bearing(heading) + 22) / 45 % 8]
}

pub data Tally { seen: Int, missed: Int }

pub fn Tally.right(self) -> Int { @seen - @missed }

pub fn overall(attempts: [Attempt]) -> Tally {
  claim result.seen == attempts.size
  claim result.seen - result.missed == attempts.count(it => it.verdict() == :fits)

  Tally { seen: attempts.size, missed: attempts.count(it => not it.is_right()) }
}

pub fn of_actions(decisions: [Decision]) -> Tally {
  claim result.seen == decisions.size
  claim result.seen - result.missed == decisions.count(it => it.is_right())

  Tally { seen: decisions.size, missed: decisions.count(it => not it.is_right()) }
}

// This is rounded down, so that 100 means that she has missed nothing.
pub fn Tally.percent_right(self) -> Int? {
  claim (result is none) == (@seen == 0)
  claim if 0 <= @missed <= @seen and result is some(percent) { (percent == 100) == (@missed == 0) }

  if @seen == 0 { none } else { @right() * 100 / @seen }
}

// A vessel at anchor is left out, since she has no sidelights by which to judge her angle.
pub fn by_aspect(attempts: [Attempt], aspect: Aspect) -> Tally {
  spec at_this_angle = attempts.filter(it => aspect_of(it.truth.heading) == aspect)
  claim result.seen == at_this_angle.count(it => not it.truth.vessel.is_anchored())
  claim result.missed == at_this_angle.count(it => it.is_angle_missed())
  claim result.missed
    <= attempts.count(it => aspect_of(it.truth.heading) == aspect and not it.is_right())

  shown = attempts.filter(
    it => not it.truth.vessel.is_anchored() and aspect_of(it.truth.heading) == aspect
  )
  Tally { seen: shown.size, missed: shown.count(it => it.is_angle_missed()) }
}

pub fn by_vessel(attempts: [Attempt], vessel: Vessel) -> Tally {
  claim result.seen == attempts.count(it => it.truth.vessel == vessel)
  claim result.missed == attempts.count(it => it.truth.vessel == vessel and not it.is_right())

  overall(attempts.filter(it => it.truth.vessel == vessel))
}

// The types that she named for this vessel although they couldn't have shown its lights. Each is
// listed as often as she named it.
fn mistaken_names(attempts: [Attempt], vessel: Vessel) -> List<Vessel> {
  claim if attempts.all(it => it.is_right()) { result.is_empty() }
  claim every named: Vessel {
    result.count(it => it == named) == times_taken_for(attempts, vessel, named)
  }

  attempts
    .filter(it => it.truth.vessel == vessel and it.verdict() == :wrong_type)
    .map(it => it.answer.vessel)
}

spec fn times_taken_for(attempts: [Attempt], vessel: Vessel, named: Vessel) -> Int {
  attempts.count(
    it => it.truth.vessel == vessel and it.answer.vessel == named and it.verdict() == :wrong_type
  )
}

// Those types and their counts, with the commonest first.
pub fn taken_for(attempts: [Attempt], vessel: Vessel) -> List<(Vessel, Int)> {
  claim every named: Vessel {
    times_taken_for(attempts, vessel, named) == 0 or result.any(it => it.0 == named)
  }

  claim every it in result { it.1 > 0 and it.1 == times_taken_for(attempts, vessel, it.0) }
  claim every i in 1..result.size { result[i - 1].1 >= result[i].1 }

  names = mistaken_names(attempts, vessel)
  prove every named: Vessel { Vessel.all[Int(named)] == named }
  Vessel.all
    .map(named => (named, Int(names.count(it => it == named))))
    .filter(it => it.1 > 0)
    .sorted_by(it => -it.1)
}
