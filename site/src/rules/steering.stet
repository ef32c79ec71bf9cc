// Who gives way in a meeting. Here "you" are the student, and "she" is the other vessel.
import ./backlog { Marked }
import ./compass { Heading }
import ./meetings { Boat, Chance, Meeting, Place, Side, meeting_of }
import ./sighting { Pattern, Reading }

pub table Action | label: Str {
  give_way       | "Give way"
  stand_on       | "Stand on"
  both_turn      | "Both turn to starboard"
}

// Each reason for an action.
pub table Ruling          | action: Action {
  overtaken               | :stand_on
  overtaking              | :give_way
  anchored                | :give_way
  overtaking_or_anchored  | :give_way
  trawling                | :give_way
  power_meets_sail        | :give_way
  sail_meets_power        | :stand_on
  head_on                 | :both_turn
  crossing_from_starboard | :give_way
  crossing_from_port      | :stand_on
  tack_unknown            | :give_way
  wind_to_port            | :give_way
  wind_to_starboard       | :stand_on
}

// What her lights say of her. The last three are for a vessel that shows a sidelight.
type Showing = stern | anchor | stern_or_anchor | trawl | sail | power

fn showing(lights: Pattern) -> Showing {
  if lights.colors == [:white] { return :stern_or_anchor }
  if lights.colors == [:white, :white] { return :anchor }
  if lights.colors.last() == :white { return :stern }
  match lights.colors {
    [:green, :white, ..] => :trawl
    [:white, ..] => :power
    else => :sail
  }
}

table first_that_applies(place: Place, her: Showing, you: Boat, wind: Side?) -> Ruling {
  :astern        | _                | _      | _           => :overtaken
  _              | :stern           | _      | _           => :overtaking
  _              | :anchor          | _      | _           => :anchored
  _              | :stern_or_anchor | _      | _           => :overtaking_or_anchored
  _              | :trawl           | _      | _           => :trawling
  _              | :sail            | :power | _           => :power_meets_sail
  _              | :power           | :sail  | _           => :sail_meets_power
  :ahead         | :power           | :power | _           => :head_on
  :starboard_bow | :power           | :power | _           => :crossing_from_starboard
  :port_bow      | :power           | :power | _           => :crossing_from_port
  :port_bow      | :sail            | :sail  | some(:port) => :tack_unknown
  _              | :sail            | :sail  | some(:port) => :wind_to_port
  _              | :sail            | :sail  | _           => :wind_to_starboard
}

pub fn ruling(meeting: Meeting) -> Ruling {
  first_that_applies(meeting.place, showing(meeting.lights), meeting.boat, meeting.wind)
}

// A meeting, and what you did in it.
pub data Decision { truth: Reading, boat: Boat, chance: Chance, action: Action }

pub fn Decision.meeting(self) -> Meeting { meeting_of(@truth.pattern(), @boat, @chance) }
pub fn Decision.ruling(self) -> Ruling { ruling(@meeting()) }

pub Decision is Marked {
  Subject = Meeting
  fn subject(self) -> Meeting { @meeting() }
  fn is_right(self) -> Bool { @action == @ruling().action }
}

pub proof fn just_the_right_action_is_accepted(decision: Decision) {
  claim decision.is_right()
    == (decision.action == action_by_the_six_lines(decision.truth, decision.meeting()))

  every_fitting_reading_agrees(
    decision.truth.pattern(),
    decision.truth,
    decision.boat,
    decision.chance,
  )
}

// The six lines, for someone who knows her type and heading, and doesn't look at her lights.
spec fn action_by_the_six_lines(her: Reading, meeting: Meeting) -> Action {
  if meeting.place == :astern { return :stand_on }
  if her.vessel.is_anchored() or her.heading < 70 or her.heading > 290 { return :give_way }
  if her.vessel == :trawler { return :give_way }
  is_sailing = her.vessel is :sailboat | :schooner
  match meeting.boat {
    :power if is_sailing => :give_way
    :sail if not is_sailing => :stand_on
    :power if meeting.place == :ahead => :both_turn
    :power => if meeting.place == :starboard_bow { :give_way } else { :stand_on }
    :sail => if meeting.wind == :port { :give_way } else { :stand_on }
  }
}

// Whichever of the fitting vessels and headings is out there, the action is the right one for her.
pub proof fn every_fitting_reading_agrees(seen: Pattern, her: Reading, boat: Boat, chance: Chance) {
  require her.fits(seen)

  spec meeting = meeting_of(seen, boat, chance)
  claim ruling(meeting).action == action_by_the_six_lines(her, meeting)

  sighting.lights_follow_the_rules(her)
  sighting.lights_follow_the_rules(Reading { ..her, vessel: sighting.may_be_lit_like(her.vessel) })
  sighting.other_lamps_follow_the_rules(her)
}

// She's due north of you, so where her lights lie says how your own boat may be heading.
spec fn is_own_heading(own: Heading, place: Place) -> Bool {
  match place {
    :ahead => own == 0
    :port_bow => 0 < own < 90
    :astern => own == 180
    :starboard_bow => own > 270
  }
}

// Rules 12 to 18 as they'd be applied by daylight, from both headings and her real tack.
spec fn must_keep_clear(her: Reading, own: Heading, wind: Side?) -> Bool {
  if her.vessel.is_anchored() or compass.degrees_apart(her.heading, 0) < 68 { return true }
  if compass.degrees_apart(own, 180) < 68 { return false }
  if her.vessel == :trawler { return true }
  is_sailing = her.vessel is :sailboat | :schooner
  side = wind else return is_sailing or not (0 < own < 180)
  wind_from = (own + if side == :port { 270 } else { 90 }) % 360
  may_have_wind_to_starboard = (wind_from + 360 - her.heading) % 360 <= 180
  is_to_windward = wind_from < 90 or wind_from > 270
  match side {
    :port => is_sailing and (may_have_wind_to_starboard or not is_to_windward)
    :starboard => is_sailing and may_have_wind_to_starboard and not is_to_windward
  }
}

// The worst thing to learn would be to hold your course when it may be for you to keep clear.
pub proof fn standing_on_is_safe(
  seen: Pattern,
  her: Reading,
  boat: Boat,
  chance: Chance,
  own: Heading,
) {
  require her.fits(seen)

  spec meeting = meeting_of(seen, boat, chance)
  claim if ruling(meeting).action == :stand_on and is_own_heading(own, meeting.place) {
    not must_keep_clear(her, own, meeting.wind)
  }

  every_fitting_reading_agrees(seen, her, boat, chance)
  meetings.lights_lie_by_her_sidelights(seen, her, boat, chance)
}
