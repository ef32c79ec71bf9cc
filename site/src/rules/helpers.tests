import ./compass { Heading }
import ./fleet { Vessel }
import ./sighting { Reading }
import ./troubles { Attempt }

pub fn every_reading() -> List<Reading> {
  Vessel.all.flat_map(vessel => compass.headings.map(heading => Reading { vessel, heading }))
}

// The lights of each vessel, written out by hand from the Rules, with no arcs or geometry.
pub fn textbook_lights(reading: Reading) -> Text {
  (ahead, astern) = match reading.vessel {
    :sailboat => ("", "")
    :schooner => ("red over green over ", "red over green over ")
    :motorboat => ("white over ", "")
    :ship => ("white over white over ", "")
    :trawler => ("green over white over ", "green over white over ")
    :pilot_boat => ("white over red over ", "white over red over ")
    :anchored_boat => return "a lone white light"
    :anchored_ship => return match reading.heading {
      0 | 180 => "white over white, in line"
      5..=175 => "white over white, higher on the right"
      else => "white over white, higher on the left"
    }
  }

  lights = match reading.heading {
    70..=175 => "{ahead}green"
    180 => "{ahead}green beside red"
    185..=290 => "{ahead}red"
    else => "{astern}white"
  }

  if lights.contains(" ") { lights } else { "a lone {lights} light" }
}

pub fn attempt(truth: Vessel, heading: Heading, answer: Vessel, guess: Heading) -> Attempt {
  Attempt {
    truth: Reading { vessel: truth, heading },
    answer: Reading { vessel: answer, heading: guess },
  }
}
