// A navigation lamp, and the arc through which it shines. The arcs are those of Rule 21 of the
// International Regulations for Preventing Collisions at Sea.
import ./compass { Bearing, Heading }

pub type Color = white | red | green

// Each arc runs clockwise from `start`. Both columns are in tenths of a degree from the bow.
pub table Arc | label: Str            | start: Int | width: Int {
  masthead    | "Masthead light"      | 2475       | 2250
  starboard   | "Starboard sidelight" | 0          | 1125
  port        | "Port sidelight"      | 2475       | 1125
  stern       | "Sternlight"          | 1125       | 1350
  all_round   | "All-round light"     | 0          | 3600
}

// A lamp's place is measured from the middle of the vessel's waterline, in the models' units.
pub type Offset = Int where -200 <= it <= 200
pub data Lamp { color: Color, arc: Arc, forward: Offset, starboard: Offset = 0, height: Offset }

pub fn Arc.covers(self, viewer: Bearing) -> Bool {
  // Rule 21 gives its limits as 22.5° abaft the beam, which is 112.5° from the bow.
  spec off_the_bow = compass.degrees_apart(viewer, 0)
  claim result == match self {
    :masthead => off_the_bow <= 112
    :starboard => off_the_bow <= 112 and viewer <= 180
    :port => off_the_bow <= 112 and (viewer == 0 or viewer > 180)
    :stern => off_the_bow >= 113
    :all_round => true
  }

  (viewer * 10 - @start).floor_mod(3600) <= @width
}

// Whether the lamp can be seen when its vessel is on this heading.
pub fn Lamp.is_seen(self, heading: Heading) -> Bool { @arc.covers(compass.viewer_bearing(heading)) }

// What a boater would be hurt by learning wrongly, whatever the arcs' numbers are.
pub proof fn arcs_tell_the_truth(heading: Heading) {
  spec viewer = compass.viewer_bearing(heading)
  spec green = Arc.starboard.covers(viewer)
  spec red = Arc.port.covers(viewer)

  // Both sidelights mean that she's coming straight at you.
  claim (green and red) == (heading == 180)

  // Green alone is always moving to your right, and red alone to your left.
  claim if green and not red { 0 < heading < 180 }
  claim if red and not green { heading > 180 }

  // She's never dark, and never shows her stern together with a sidelight or a masthead light.
  claim Arc.stern.covers(viewer) == not (green or red)
  claim Arc.masthead.covers(viewer) == (green or red)
}
