// Marks an answer. The student is judged only on what she could see, and never on which vessel
// happened to be out there.
import ./compass { Heading }
import ./fleet { LampSet, Vessel }
import ./sighting { Pattern, Reading, may_be_lit_like }

pub type Verdict = fits | wrong_heading | wrong_type

// The headings on which this vessel can show this pattern, clockwise from north.
pub fn fitting_headings(vessel: Vessel, seen: Pattern) -> List<Heading> {
  claim every heading: Heading {
    result.has(heading) == Reading { vessel, heading }.fits(seen)
  }

  // The list of headings leaves none out.
  prove every heading: Heading { compass.headings[heading / compass.step] == heading }
  compass.headings.filter(heading => Reading { vessel, heading }.fits(seen))
}

// This isn't told the true vessel or heading, so it can't favor them over another valid reading.
pub fn mark(seen: Pattern, answer: Reading) -> Verdict {
  claim (result == :fits) == answer.fits(seen)

  // She's told that the type is wrong only if it can't show those lights from any angle.
  claim (result == :wrong_type)
    == every heading: Heading { not Reading { vessel: answer.vessel, heading }.fits(seen) }

  if answer.fits(seen) { return :fits }
  if fitting_headings(answer.vessel, seen).is_empty() { :wrong_type } else { :wrong_heading }
}

// A student who knows the optional lamps never loses by it, and no other option is accepted.
pub proof fn just_the_lawful_readings_fit(seen: Pattern, answer: Reading) {
  spec lit_otherwise = Reading { ..answer, vessel: may_be_lit_like(answer.vessel) }
  claim (mark(seen, answer) == :fits)
    == (answer.pattern() == seen or lit_otherwise.pattern() == seen)

  sighting.other_lamps_follow_the_rules(answer)
}

// An answer that would have put the same dots on the screen is never marked wrong.
pub proof fn same_picture_is_accepted(truth: Reading, answer: Reading, lamp_set: LampSet) {
  claim if answer.dots(lamp_set: lamp_set) == truth.dots() {
    mark(truth.pattern(), answer) == :fits
  }
}

// An answer that would have shown other colors, or more or fewer lights, with both sets of lamps is
// never marked right.
pub proof fn other_colors_are_refused(truth: Reading, answer: Reading) {
  claim if mark(truth.pattern(), answer) == :fits {
    any lamp_set: LampSet {
      answer.dots(lamp_set: lamp_set).map(dot => dot.color) == truth.dots().map(dot => dot.color)
    }
  }
}

// Any lone white light is as good as any other, wherever on the vessel it hangs.
pub proof fn lone_white_lights_are_alike(truth: Reading, answer: Reading, lamp_set: LampSet) {
  require truth.dots().size == 1 and truth.dots()[0].color == :white
  require answer.dots(lamp_set: lamp_set).size == 1
  require answer.dots(lamp_set: lamp_set)[0].color == :white
  claim mark(truth.pattern(), answer) == :fits
}

// The worst thing to learn would be that a vessel is going one way when she's going the other. So
// if a sidelight is in sight, an accepted answer is under way too, and crosses in the same
// direction.
pub proof fn wrong_way_is_refused(truth: Reading, answer: Reading) {
  require not truth.vessel.is_anchored() and 70 <= truth.heading <= 290
  claim if mark(truth.pattern(), answer) == :fits {
    not answer.vessel.is_anchored()
      and (answer.vessel == truth.vessel or may_be_lit_like(answer.vessel) == truth.vessel)
      and (answer.heading < 180) == (truth.heading < 180)
      and (answer.heading == 180) == (truth.heading == 180)
  }

  sighting.lights_follow_the_rules(truth)
  sighting.lights_follow_the_rules(answer)
  sighting.lights_follow_the_rules(Reading { ..answer, vessel: may_be_lit_like(answer.vessel) })
  sighting.other_lamps_follow_the_rules(answer)
}

// A run of neighboring headings, clockwise from `first` to `last`. It may pass through north.
pub data Span { first: Heading, last: Heading }

pub fn Span.is_whole_compass(self) -> Bool { compass.turned(@last, 1) == @first }

pub fn spans_of(headings: [Heading]) -> List<Span> {
  if headings.size == compass.headings.size { return [Span { first: 0, last: 355 }] }
  var spans = List<Span>()
  for first in headings {
    if headings.has(compass.turned(first, -1)) { continue }
    var last = first
    while headings.has(compass.turned(last, 1)) { last = compass.turned(last, 1) }
    spans.push(Span { first, last })
  }

  spans
}

// The lamps with which to show this vessel as an answer to this pattern. They're her usual ones,
// unless she makes it only with the others.
pub fn lamp_set_for(vessel: Vessel, seen: Pattern) -> LampSet {
  claim (result == :other)
    == (is_ever_made(vessel, :other, seen) and not is_ever_made(vessel, :usual, seen))

  fitting = fitting_headings(vessel, seen)
  is_usual = fitting.any(heading => Reading { vessel, heading }.pattern() == seen)
  if is_usual or fitting.is_empty() { :usual } else { :other }
}

spec fn is_ever_made(vessel: Vessel, lamp_set: LampSet, seen: Pattern) -> Bool {
  any heading: Heading {
    Reading { vessel, heading }.pattern(lamp_set: lamp_set) == seen
  }
}

// Dawn never contradicts its verdict: with those lamps, her answer shows the pattern that she saw
// just when it was accepted.
pub proof fn shown_lamps_bear_out_the_verdict(seen: Pattern, answer: Reading) {
  claim (answer.pattern(lamp_set: lamp_set_for(answer.vessel, seen)) == seen)
    == (mark(seen, answer) == :fits)

  prove every heading: Heading {
    if answer.pattern(lamp_set: :other) == seen
        and Reading { ..answer, heading }.pattern() == seen {
      answer.pattern() == seen
    }
  } by {
    sighting.lights_follow_the_rules(Reading { ..answer, heading })
    sighting.lights_follow_the_rules(answer)
    sighting.lights_follow_the_rules(Reading { ..answer, vessel: may_be_lit_like(answer.vessel) })
    sighting.other_lamps_follow_the_rules(answer)
  }
}

pub data Candidate { key vessel: Vessel, spans: List<Span>, lamp_set: LampSet = :usual }

// Every vessel that could be showing this pattern, with the headings on which it would.
pub fn candidates(seen: Pattern) -> List<Candidate> {
  Vessel.all
    .map(vessel => Candidate {
      vessel,
      spans: spans_of(fitting_headings(vessel, seen)),
      lamp_set: lamp_set_for(vessel, seen),
    })
    .filter(candidate => not candidate.spans.is_empty())
}
