// The geometry of the turntable: a compass card that's seen from above at a slant, with the viewer
// at its near edge. Its origin is the middle of the card, and y goes down.
import ./rules/compass { Heading }

pub const tilt = 36.0
pub const radius = 160.0

// The part of the plane that's drawn.
pub const left = -200.0
pub const top = -128.0
pub const width = 400.0
pub const height = 268.0

// Straight on and straight away each have lights of their own, so the pointer is drawn to them.
const magnet_degrees = 7.0

// Near the pivot, the least tremble would spin the model.
const dead_radius = 14.0

pub fn squash() -> F64 { tilt.to_radians().sin() }

// The heading that points the bow at a spot, given as shares of the picture's width and height.
pub fn heading_toward(across: F64, down: F64) -> Heading? {
  east = left + across * width
  north = -(top + down * height) / squash()
  if east.hypot(north) < dead_radius { return none }
  degrees = east.atan2(north).to_degrees()
  if degrees.abs() <= magnet_degrees { return 0 }
  if degrees.abs() >= 180.0 - magnet_degrees { return 180 }
  compass.turned(0, try (degrees / F64(compass.step)).round().to_int())
}

// The next of the eight main points of the compass. `direction` is 1 for clockwise, or else -1.
pub fn next_point(heading: Heading, direction: Int) -> Heading {
  point = if direction > 0 { heading / 45 + 1 } else { heading.ceil_div(45) - 1 }
  compass.turned(0, point * 45 / compass.step)
}

// A point on a card that's seen from straight above, written for an SVG path.
pub fn point(degrees: F64, distance: F64) -> Text {
  angle = degrees.to_radians()
  "{(distance * angle.sin()).to_fixed(1)} {(-distance * angle.cos()).to_fixed(1)}"
}

// This is drawn in two halves, since one SVG arc can't make a whole circle.
pub fn arc(start: F64, sweep: F64, distance: F64) -> Text {
  curve = "A {distance} {distance} 0 0 1"
  "M {point(start, distance)} {curve} {point(start + sweep / 2.0, distance)} "
    + "{curve} {point(start + sweep, distance)}"
}

pub fn wedge(start: F64, sweep: F64, distance: F64) -> Text {
  "{arc(start, sweep, distance)} L 0 0 Z"
}
