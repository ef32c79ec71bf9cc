// Headings and bearings. The viewer always looks north, so a vessel that heads 000° is going away,
// one that heads 090° crosses from left to right, and one that heads 180° is coming straight on.

pub const step = 5

// Headings come in steps of five degrees, so that none falls on the edge of an arc at 112.5°.
pub type Heading = Int where 0 <= it < 360 and it % step == 0

// Where the viewer is as seen from the vessel, in degrees clockwise from the bow.
pub type Bearing = Int where 0 <= it < 360

pub const headings: List<Heading> = List.filled_by(360 / step, i => i * step)

pub fn turned(heading: Heading, steps: Int) -> Heading {
  claim (result - heading - steps * step) % 360 == 0

  (heading + steps.floor_mod(360 / step) * step) % 360
}

pub fn viewer_bearing(heading: Heading) -> Bearing {
  // The viewer is due south of the vessel.
  claim (heading + result) % 360 == 180

  (540 - heading) % 360
}

// The smaller angle between two directions.
pub fn degrees_apart(a: Bearing, b: Bearing) -> Int {
  claim 0 <= result <= 180
  claim (a + result) % 360 == b or (b + result) % 360 == a

  min((a - b).abs(), 360 - (a - b).abs())
}

expect turned(355, 2) == 5 and turned(0, -1) == 355
expect viewer_bearing(180) == 0 and viewer_bearing(90) == 90 and viewer_bearing(270) == 270
expect degrees_apart(350, 20) == 30
