// A sighting as it's met from your own boat. Here "you" are the student, and "she" is the vessel.
import json { Json }
import ./sighting { Pattern, Reading }

pub type Boat = power | sail
pub type Side = port | starboard

// What the drill asks. With no boat of your own, there's no meeting.
pub table Mode | label: Str    | boat: Boat? {
  lights_only  | "Lights only" | none
  under_power  | "Under power" | some(:power)
  under_sail   | "Under sail"  | some(:sail)
}

pub Mode is Json

// Where the lights lie from your boat.
pub type Place = port_bow | starboard_bow | ahead | astern

// The wind is on your beam. There's none under power, where it makes no difference.
pub data Meeting { lights: Pattern, boat: Boat, place: Place, wind: Side? }

// This settles what the lights leave open. So `is_astern` counts only if both sidelights show, and
// `wind` only if they're ahead or astern.
pub data Chance { is_astern: Bool, wind: Side }

// This isn't told the vessel or her heading, so a meeting can't give either away.
pub fn meeting_of(lights: Pattern, boat: Boat, chance: Chance) -> Meeting {
  claim result.lights == lights and result.boat == boat
  claim (result.wind is none) == (boat == :power)
  claim if result.wind is some(wind) {
    (wind == :port)
      == (result.place == :port_bow or (result.place != :starboard_bow and chance.wind == :port))
  }

  place = place_of(lights, chance)
  wind: Side = match place {
    :port_bow => :port
    :starboard_bow => :starboard
    :ahead | :astern => chance.wind
  }

  Meeting { lights, boat, place, wind: if boat == :sail { wind } else { none } }
}

// A red or green lamp is a sidelight only if it's the lowest. Any other is on a mast.
fn place_of(lights: Pattern, chance: Chance) -> Place {
  if lights.is_level_at_foot {
    return if chance.is_astern { :astern } else { :ahead }
  }

  match lights.colors.last() {
    some(:green) => :port_bow
    some(:red) => :starboard_bow
    else => :ahead
  }
}

// In either boat, the lights lie where the sidelights of every fitting reading call for.
pub proof fn lights_lie_by_her_sidelights(seen: Pattern, her: Reading, boat: Boat, chance: Chance) {
  require her.fits(seen)

  spec place = meeting_of(seen, boat, chance).place
  spec is_under_way = not her.vessel.is_anchored()
  claim (place == :port_bow) == (is_under_way and 70 <= her.heading < 180)
  claim (place == :starboard_bow) == (is_under_way and 180 < her.heading <= 290)
  claim (place == :astern) == (is_under_way and her.heading == 180 and chance.is_astern)

  sighting.lights_follow_the_rules(her)
  sighting.lights_follow_the_rules(Reading { ..her, vessel: sighting.may_be_lit_like(her.vessel) })
  sighting.other_lamps_follow_the_rules(her)
}
