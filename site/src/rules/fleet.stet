// The vessels of the drill, and the lamps that each one carries.
import ./lamps { Color, Lamp, Offset }

pub table Vessel | label: Str      | activity: Str                 | rule: Str {
  sailboat       | "Sailboat"      | "Under sail, no mast lamps"   | "25(a)"
  schooner       | "Schooner"      | "Under sail, with mast lamps" | "25(c)"
  motorboat      | "Motorboat"     | "Under power, less than 50 m" | "23(a)"
  ship           | "Ship"          | "Under power, 50 m or more"   | "23(a)"
  trawler        | "Trawler"       | "Trawling and making way"     | "26(b)"
  pilot_boat     | "Pilot boat"    | "Under way on pilot duty"     | "29(a)"
  anchored_boat  | "Anchored boat" | "At anchor, less than 50 m"   | "30(b)"
  anchored_ship  | "Anchored ship" | "At anchor, 50 m or more"     | "30(a)"
}

pub fn Vessel.is_anchored(self) -> Bool { self is :anchored_boat | :anchored_ship }

// A question shows a vessel's usual lamps. An answer may also rest on her other set, which has the
// optional ones added or left off. If she has no such choice, the two sets are the same.
pub type LampSet = usual | other

// The lamps are listed from the highest down, which is the order in which a lookout reads them.
pub fn Vessel.lamps(self, lamp_set: LampSet = :usual) -> List<Lamp> {
  claim every i in 1..result.size { result[i - 1].height >= result[i].height }

  usual = @usual_lamps()
  if lamp_set == :usual { return usual }
  match self {
    :sailboat => [all_round(:red, 10, 139), all_round(:green, 10, 124)] + usual
    :schooner => usual[2..]
    :motorboat => [usual[0], masthead(56, 61)] + usual[1..]
    :anchored_boat => [all_round(:white, 54, 47), all_round(:white, -58, 22)]
    :ship | :trawler | :pilot_boat | :anchored_ship => usual
  }
}

fn Vessel.usual_lamps(self) -> List<Lamp> {
  match self {
    :sailboat => [green_side(48, 9, 21), red_side(48, 9, 21), sternlight(-62, 17)]
    :schooner => [
      all_round(:red, 26, 142),
      all_round(:green, 26, 127),
      green_side(26, 18, 28),
      red_side(26, 18, 28),
      sternlight(-80, 24),
    ]
    :motorboat => [masthead(2, 80), green_side(0, 16, 42), red_side(0, 16, 42), sternlight(-74, 22)]
    :ship => [
      masthead(-80, 108),
      masthead(102, 76),
      green_side(-74, 23, 58),
      red_side(-74, 23, 58),
      sternlight(-124, 28),
    ]
    :trawler => [
      all_round(:green, 14, 114),
      all_round(:white, 14, 99),
      green_side(24, 16, 56),
      red_side(24, 16, 56),
      sternlight(-80, 26),
    ]
    :pilot_boat => [
      all_round(:white, -6, 94),
      all_round(:red, -6, 79),
      green_side(6, 15, 47),
      red_side(6, 15, 47),
      sternlight(-66, 22),
    ]
    :anchored_boat => [all_round(:white, 10, 142)]
    :anchored_ship => [all_round(:white, 102, 76), all_round(:white, -122, 42)]
  }
}

fn masthead(forward: Offset, height: Offset) -> Lamp {
  Lamp { color: :white, arc: :masthead, forward, height }
}

fn green_side(forward: Offset, out: Offset, height: Offset) -> Lamp {
  Lamp { color: :green, arc: :starboard, forward, starboard: out, height }
}

fn red_side(forward: Offset, out: Offset, height: Offset) -> Lamp {
  Lamp { color: :red, arc: :port, forward, starboard: -out, height }
}

fn sternlight(forward: Offset, height: Offset) -> Lamp {
  Lamp { color: :white, arc: :stern, forward, height }
}

fn all_round(color: Color, forward: Offset, height: Offset) -> Lamp {
  Lamp { color, arc: :all_round, forward, height }
}

// Green is always to starboard and red to port, and a vessel at anchor shows neither.
pub proof fn lamps_are_rigged_properly(vessel: Vessel, lamp_set: LampSet) {
  claim every lamp in vessel.lamps(lamp_set: lamp_set) {
    match lamp.arc {
      :starboard => lamp.color == :green and lamp.starboard > 0
      :port => lamp.color == :red and lamp.starboard < 0
      :masthead | :stern => lamp.color == :white and lamp.starboard == 0
      :all_round => lamp.starboard == 0
    }
  }

  claim vessel.is_anchored() == vessel.lamps(lamp_set: lamp_set).all(lamp => lamp.arc == :all_round)
}
