// A reading that the student gave, and what it says of her: whether it fits, and whether she
// misjudged the angle.
import json { Json }
import ./backlog { Marked }
import ./compass { Heading }
import ./fleet { LampSet, Vessel }
import ./lamps { Arc }
import ./marking { Verdict }
import ./sighting { Pattern, Reading }

// A question, and what she made of it.
pub data Attempt { truth: Reading, answer: Reading }
pub Attempt is Json

pub fn Attempt.verdict(self) -> Verdict { marking.mark(@truth.pattern(), @answer) }

// The lamps with which her answer is drawn and described.
pub fn Attempt.lamp_set(self) -> LampSet { marking.lamp_set_for(@answer.vessel, @truth.pattern()) }

pub Attempt is Marked {
  Subject = Pattern
  fn subject(self) -> Pattern { @truth.pattern() }

  fn is_right(self) -> Bool {
    claim result == (@verdict() == :fits)

    @answer.fits(@truth.pattern())
  }
}

// Whether she misjudged the angle of a vessel under way. If she named the wrong type, her heading
// is still good so long as some vessel would show those lights on it. An anchored boat shows a lone
// white light on any heading, so she's no excuse for an answer that's under way.
pub fn Attempt.is_angle_missed(self) -> Bool {
  claim if @is_right() { not result }
  spec is_heading_possible = any vessel: Vessel {
    (@answer.vessel.is_anchored() or not vessel.is_anchored())
      and Reading { vessel, heading: @answer.heading }.pattern() == @truth.pattern()
  }

  claim result
    == (not @truth.vessel.is_anchored()
      and (@verdict() == :wrong_heading or not is_heading_possible))

  proof sighting.other_lamps_follow_the_rules(@answer)
  if @is_right() or @truth.vessel.is_anchored() { return false }
  if @verdict() == :wrong_heading { return true }
  seen = @truth.pattern()
  for vessel in Vessel.all {
    if vessel.is_anchored() and not @answer.vessel.is_anchored() { continue }
    if Reading { vessel, heading: @answer.heading }.pattern() == seen { return false }
  }

  true
}

spec fn sidelights_seen(heading: Heading) -> (Bool, Bool) {
  viewer = compass.viewer_bearing(heading)
  (Arc.starboard.covers(viewer), Arc.port.covers(viewer))
}

// Whichever vessel under way she names, her heading is good just when it shows the sidelights that
// she saw. So she's never praised for taking a stern for a bow, or blamed for the type alone.
pub proof fn angle_is_judged_by_the_sidelights(attempt: Attempt) {
  require not attempt.truth.vessel.is_anchored() and not attempt.answer.vessel.is_anchored()
  claim attempt.is_angle_missed()
    == (sidelights_seen(attempt.answer.heading) != sidelights_seen(attempt.truth.heading))

  prove every reading: Reading {
    reading.pattern().colors == sighting.colors_by_the_rules(reading)
  } by {
    sighting.lights_follow_the_rules(reading)
  }

  prove every heading: Heading {
    if Reading { ..attempt.answer, heading }.fits(attempt.truth.pattern()) {
      attempt.is_right()
        == (sidelights_seen(attempt.answer.heading) == sidelights_seen(attempt.truth.heading))
    }
  } by {
    only_the_sidelights_matter(attempt, heading)
  }

  sighting.lights_follow_the_rules(attempt.truth)
  sighting.lights_follow_the_rules(attempt.answer)
  sighting.lights_follow_the_rules(Reading {
    vessel: attempt.truth.vessel,
    heading: attempt.answer.heading,
  })
}

// If her type fits on some heading, it fits on just those that show the sidelights that she saw.
proof fn only_the_sidelights_matter(attempt: Attempt, heading: Heading) {
  require not attempt.truth.vessel.is_anchored() and not attempt.answer.vessel.is_anchored()

  spec turned = Reading { ..attempt.answer, heading }
  claim if turned.fits(attempt.truth.pattern()) {
    attempt.is_right()
      == (sidelights_seen(attempt.answer.heading) == sidelights_seen(attempt.truth.heading))
  }

  spec vessel = sighting.may_be_lit_like(turned.vessel)
  sighting.other_lamps_follow_the_rules(turned)
  sighting.other_lamps_follow_the_rules(attempt.answer)
  sighting.lights_follow_the_rules(attempt.truth)
  sighting.lights_follow_the_rules(attempt.answer)
  sighting.lights_follow_the_rules(turned)
  sighting.lights_follow_the_rules(Reading { ..attempt.answer, vessel })
  sighting.lights_follow_the_rules(Reading { vessel, heading })
}
