import json
import ./attempts { Attempt }
import ./compass { Heading }
import ./fleet { Vessel }
import ./logbook { Entry }
import ./meetings { Boat, Chance }
import ./open_meetings { OpenMeeting }
import ./sighting { Reading }
import ./steering { Action, Decision }
import ./troubles { Trouble }

pub fn every_reading() -> List<Reading> {
  Vessel.all.flat_map(vessel => compass.headings.map(heading => Reading { vessel, heading }))
}

// The lights of each vessel, written out by hand from the Rules, with no arcs or geometry.
pub fn textbook_lights(reading: Reading) -> Text {
  (ahead, astern) = match reading.vessel {
    :sailboat => ("", "")
    :schooner => ("red over green over ", "red over green over ")
    :motorboat => ("white over ", "")
    :ship => ("white over white over ", "")
    :trawler => ("green over white over ", "green over white over ")
    :pilot_boat => ("white over red over ", "white over red over ")
    :anchored_boat => return "a lone white light"
    :anchored_ship => return match reading.heading {
      0 | 180 => "white over white, in line"
      5..=175 => "white over white, higher on the right"
      else => "white over white, higher on the left"
    }
  }

  lights = match reading.heading {
    70..=175 => "{ahead}green"
    180 => "{ahead}green beside red"
    185..=290 => "{ahead}red"
    else => "{astern}white"
  }

  if lights.contains(" ") { lights } else { "a lone {lights} light" }
}

// Her lights with the optional lamps added or left off. Four of the vessels have no such choice.
pub fn optional_lights(reading: Reading) -> Text {
  lit_like: Vessel = match reading.vessel {
    :sailboat => :schooner
    :schooner => :sailboat
    :motorboat => :ship
    :anchored_boat => :anchored_ship
    else => reading.vessel
  }

  textbook_lights(Reading { ..reading, vessel: lit_like })
}

pub fn may_show(reading: Reading, lights: Str) -> Bool {
  textbook_lights(reading) == lights or optional_lights(reading) == lights
}

pub fn attempt(truth: Vessel, heading: Heading, answer: Vessel, guess: Heading) -> Attempt {
  Attempt {
    truth: Reading { vessel: truth, heading },
    answer: Reading { vessel: answer, heading: guess },
  }
}

// With so few readings, generated answers often meet the same pattern. The last two look alike,
// and the motorboat may pass for the ship.
pub table Sample | vessel: Vessel | heading: Heading {
  crossing       | :trawler       | 90
  closing        | :trawler       | 150
  head_on        | :ship          | 180
  small_head_on  | :motorboat     | 180
  going_away     | :sailboat      | 0
  at_anchor      | :anchored_boat | 200
}

// An answer that's left out is the truth itself.
pub data Exchange { truth: Sample, answer: Sample? }

pub fn Exchange.attempt(self) -> Attempt {
  answer = @answer else @truth
  attempt(@truth.vessel, @truth.heading, answer.vessel, answer.heading)
}

pub fn fits_textbook(it: Attempt) -> Bool { may_show(it.answer, textbook_lights(it.truth)) }

// A slow model: a miss is open if its lights have come up less than twice since, and been read.
pub fn plain_troubles(attempts: [Attempt]) -> List<Trouble> {
  var open = List<Trouble>()
  for i, miss in attempts {
    if fits_textbook(miss) { continue }
    lights = textbook_lights(miss.truth)
    since = attempts[i + 1..].filter(it => textbook_lights(it.truth) == lights)
    if since.size < 2 and since.all(fits_textbook) {
      open.push(Trouble { miss, owed: 2 - since.size })
    }
  }

  open
}

// Each spoils a saved answer by replacing some of its text. The last five aren't even JSON then.
pub table Damage | sound: Str   | spoiled: Str {
  wild_heading   | `"heading":` | `"heading":-1`
  unknown_vessel | `"vessel":"` | `"vessel":"old_`
  missing_part   | `"answer"`   | `"other"`
  lost_quote     | `"truth"`    | `"truth`
  lost_opening   | `{"vessel"`  | `"vessel"`
  lost_closing   | `}}`         | ""
  stray_opening  | `"answer"`   | `{["answer"`
  stray_closing  | `"answer"`   | `]}"answer"`
}

pub fn saved_with_damage(answers: [(Attempt, Damage?)]) -> Text {
  texts = answers.map(((answer, damage)) => {
    text = json.encode(answer)
    if damage is some(it) { text.replace_first(it.sound, it.spoiled) } else { text }
  })

  `{"attempts":[` + texts.join(",") + `],"carried":[]}`
}

// A slow model of the six lines, which goes by the words for the lights and for the meeting.
pub fn textbook_action(lights: Str, told: Str) -> Action {
  if told.contains("astern") { return :stand_on }
  if lights.ends_with("white") or lights == "a lone white light" or lights.contains(",") {
    return :give_way
  }

  if lights.starts_with("green over white") { return :give_way }
  match (told.contains("under power"), lights.starts_with("white")) {
    (true, false) => :give_way
    (false, true) => :stand_on
    (true, true) if told.contains("ahead") => :both_turn
    (true, true) => if told.contains("starboard bow") { :give_way } else { :stand_on }
    (false, false) => if told.contains("port beam") { :give_way } else { :stand_on }
  }
}

pub fn decision(boat: Boat, vessel: Vessel, heading: Heading, action: Action) -> Decision {
  Decision {
    truth: Reading { vessel, heading },
    boat,
    chance: Chance { is_astern: false, wind: :port },
    action,
  }
}

pub fn lights_only(given: Attempt) -> Entry { Entry { attempt: given, decision: none } }

// An answer that has this action, and the right reading.
pub fn well_read(made: Decision) -> Entry {
  Entry { attempt: Attempt { truth: made.truth, answer: made.truth }, decision: made }
}

// A decision about one of the samples, so that generated ones often share a meeting.
pub data Turn { truth: Sample, boat: Boat, chance: Chance, action: Action }

pub fn Turn.decision(self) -> Decision {
  Decision { ..decision(@boat, @truth.vessel, @truth.heading, @action), chance: @chance }
}

// The lights, and the rest of the meeting in words.
fn textbook_meeting(it: Decision) -> (Text, Text) {
  (place, wind) = match if it.truth.vessel.is_anchored() { 0 } else { it.truth.heading } {
    70..=175 => ("port bow", "port")
    185..=290 => ("starboard bow", "starboard")
    180 if it.chance.is_astern => ("astern", it.chance.wind.name)
    else => ("ahead", it.chance.wind.name)
  }

  (
    textbook_lights(it.truth),
    if it.boat == :power { "under power, {place}" } else { "{place}, {wind} beam" },
  )
}

fn is_by_the_book(it: Decision) -> Bool {
  (lights, told) = textbook_meeting(it)
  it.action == textbook_action(lights, told)
}

// A slow model: a mistake is open if its meeting has come up less than twice since, and gone well.
pub fn plain_meetings(decisions: [Decision]) -> List<OpenMeeting> {
  var open = List<OpenMeeting>()
  for i, mistake in decisions {
    if is_by_the_book(mistake) { continue }
    since = decisions[i + 1..].filter(it => textbook_meeting(it) == textbook_meeting(mistake))
    if since.size < 2 and since.all(is_by_the_book) {
      open.push(OpenMeeting { mistake, owed: 2 - since.size })
    }
  }

  open
}
