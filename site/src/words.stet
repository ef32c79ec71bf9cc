// How the page says things.
import ./rules/attempts { Attempt }
import ./rules/compass { Heading }
import ./rules/fleet { LampSet, Vessel }
import ./rules/marking { Span }
import ./rules/meetings { Boat, Meeting, Place }
import ./rules/questions { Reason }
import ./rules/rescue { Loss }
import ./rules/sighting { Reading }
import ./rules/steering { Decision, Ruling }
import ./rules/tallies { Tally }

pub fn degrees(heading: Heading) -> Text { "{heading.zero_pad(3)}°" }

// These suit a vessel at anchor as well as one under way.
pub table pointing(heading: Int) -> Str {
  0         => "pointing straight away"
  1..=67    => "pointing away and to the right"
  68..=112  => "pointing to the right"
  113..=179 => "pointing toward you and to the right"
  180       => "pointing straight at you"
  181..=247 => "pointing toward you and to the left"
  248..=292 => "pointing to the left"
  else      => "pointing away and to the left"
}

pub fn heading_in_full(heading: Heading) -> Text { "{degrees(heading)}, {pointing(heading)}" }

pub fn headline(attempt: Attempt) -> Str {
  match attempt.verdict() {
    :fits if attempt.answer.vessel == attempt.truth.vessel => "Well read"
    :fits => "That fits too"
    :wrong_heading => "Not on that heading"
    :wrong_type => "Not that type"
  }
}

pub fn a_vessel(vessel: Vessel) -> Text {
  article = if vessel.is_anchored() { "an" } else { "a" }
  "{article} {vessel.label.lower_ascii()}"
}

pub fn vessel_on_heading(reading: Reading) -> Text {
  "{a_vessel(reading.vessel)} on {degrees(reading.heading)}"
}

pub fn label_and_heading(reading: Reading) -> Text {
  "{reading.vessel.label} on {degrees(reading.heading)}"
}

// How these lamps differ from her usual ones, if they do.
pub table change_of_lamps(vessel: Vessel, lamp_set: LampSet) -> Str? {
  :sailboat      | :other => "with red over green added"
  :schooner      | :other => "with red over green left off"
  :motorboat     | :other => "with a second masthead light added"
  :anchored_boat | :other => "with a second anchor light added"
  _              | _      => none
}

pub fn explanation(attempt: Attempt) -> Text {
  truth = "She was {vessel_on_heading(attempt.truth)}"
  lamps = change_of_lamps(attempt.answer.vessel, attempt.lamp_set()).map(it => " {it}") else ""
  match attempt.verdict() {
    :fits if attempt.answer == attempt.truth => "{truth}, just as you said."
    :fits =>
      "{truth}. You said {vessel_on_heading(attempt.answer)}, which shows the same pattern{lamps}."
    :wrong_heading => "{truth}. Your {attempt.answer.vessel.label.lower_ascii()} can show that pattern{lamps}, but not on {degrees(attempt.answer.heading)}."
    :wrong_type => "{truth}. You said {a_vessel(attempt.answer.vessel)}, which in this fleet never shows that pattern."
  }
}

pub fn spans(runs: [Span]) -> Text { runs.map(span).join(" or ") }

fn span(run: Span) -> Text {
  if run.is_whole_compass() { return "any heading" }
  if run.first == run.last { return degrees(run.first) }
  through = if run.first > run.last { " through north" } else { "" }
  "{degrees(run.first)}{through} to {degrees(run.last)}"
}

// `boat` is the one that she answered in. If she changed it, she didn't have the same meeting.
pub fn why_asked(reason: Reason, boat: Boat? = none) -> Str? {
  match reason {
    :missed_pattern => "This came back because you misread its pattern."
    :lookalike => "This came up because you took other lights for it."
    :missed_angle => "This came up because you misjudged its angle."
    :missed_meeting(asked_for) if asked_for == boat =>
      "This meeting came back because you took the wrong action in it."
    :missed_meeting(_) | :fresh => none
  }
}

pub table reminder(vessel: Vessel) -> Str {
  :sailboat      => "A sidelight with nothing above it means sail. Only an engine earns a masthead light."
  :schooner      => "Red over green, sailing machine. Any sailing vessel may show this pair, or leave it off."
  :motorboat     => "One white light over a sidelight means power. From astern, only her sternlight shows."
  :ship          => "A big ship shows two masthead lights. The lower one is forward, so it points the way she's going. A smaller vessel may show both too."
  :trawler       => "Green over white, trawling at night. The lowest light tells you her heading."
  :pilot_boat    => "White over red, pilot ahead. The lowest light tells you her heading."
  :anchored_boat => "One white light, the same from all sides. It could as well be a sternlight, so keep clear."
  :anchored_ship => "Two white lights and no sidelights. The higher one is at her bow. A ship must show both, and a smaller vessel may."
}

// The one thing to remember from a sighting.
pub fn lesson(attempt: Attempt) -> Str {
  is_only_the_angle = attempt.verdict() == :wrong_heading and attempt.is_angle_missed()
  if is_only_the_angle {
    angle_reminder(attempt.truth.heading)
  } else {
    reminder(attempt.truth.vessel)
  }
}

table angle_reminder(heading: Int) -> Str {
  68..=179  => "A green sidelight is her starboard side, so she's moving to your right."
  180       => "Green and red side by side mean that she's coming straight at you."
  181..=292 => "A red sidelight is her port side, so she's moving to your left."
  else      => "With no sidelight showing, you're behind her. The lowest white light is on her stern."
}

pub table what_was_lost(loss: Loss) -> Str {
  :part  => "Some of your logbook couldn't be read. The rest has been kept."
  :whole => "Your logbook couldn't be read, so you're starting an empty one."
}

pub table lying(place: Place) -> Str {
  :port_bow      => "on your port bow"
  :starboard_bow => "on your starboard bow"
  :ahead         => "dead ahead"
  :astern        => "dead astern"
}

pub fn situation(meeting: Meeting) -> Text {
  wind = meeting.wind.map(side => ", and the wind is on your {side.name} beam") else ""
  "You're under {meeting.boat.name}. The lights are {lying(meeting.place)}{wind}."
}

pub fn action_taken(decision: Decision) -> Text {
  chosen = "You chose “{decision.action.label}”"
  if decision.is_right() { return "{chosen}, which is right." }
  "{chosen}. The right action is “{decision.ruling().action.label}”."
}

pub table grounds(ruling: Ruling) -> Str {
  :overtaken               => "She's overtaking you from astern, so it's for her to keep clear (Rule 13)."
  :overtaking              => "You see her sternlight and no sidelight, so you're overtaking, and must keep clear (Rule 13)."
  :anchored                => "Her two white lights say that she's at anchor (Rule 30). She can't move, so you keep clear."
  :overtaking_or_anchored  => "Either you're overtaking her (Rule 13), or she's at anchor. Whichever it is, you keep clear."
  :trawling                => "She's trawling, so both power and sail keep out of her way (Rule 18)."
  :power_meets_sail        => "She's under sail and you're under power, and power gives way to sail (Rule 18)."
  :sail_meets_power        => "She's under power and you're under sail, and power gives way to sail (Rule 18)."
  :head_on                 => "You're both under power and meeting head-on, so each turns to starboard (Rule 14)."
  :crossing_from_starboard => "You're both under power, and she's crossing from your starboard side, so you keep clear (Rule 15)."
  :crossing_from_port      => "You're both under power, and she's crossing from your port side, so she keeps clear (Rule 15)."
  :tack_unknown            => "You're both under sail, and you have the wind to port. She's to windward, and you can't tell her tack from her lights, so you keep clear (Rule 12)."
  :wind_to_port            => "You're both under sail. You have the wind to port and she has it to starboard, so you keep clear (Rule 12)."
  :wind_to_starboard       => "You're both under sail, and you have the wind to starboard. She has it to port or is to windward of you, so she keeps clear (Rule 12)."
}

pub fn score(tally: Tally) -> Text { "{tally.right()} of {tally.seen}" }
