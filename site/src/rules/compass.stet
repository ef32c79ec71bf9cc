// Headings and bearings. The viewer always looks north, so a vessel that heads 000° is going away,
// one that heads 090° crosses from left to right, and one that heads 180° is coming straight on.

pub const step = 5

// Headings come in steps of five degrees, so that none falls on the edge of an arc at 112.5°.
pub type Heading = Int where 0 <= it < 360 and it % step == 0

// Where the viewer is as seen from the vessel, in degrees clockwise from the bow.
pub type Bearing = Int where 0 <= it < 360

pub const headings: List<Heading> = List.filled_by(360 / step, i => i * step)

pub fn turned(heading: Heading, steps: Int) -> Heading {
  claim (result - heading - steps * step) % 360 == 0

  (heading + steps.floor_mod(360 / step) * step) % 360
}

pub fn viewer_bearing(heading: Heading) -> Bearing {
  // The viewer is due south of the vessel.
  claim (heading + result) % 360 == 180

  (540 - heading) % 360
}

// The smaller angle between two directions.
pub fn degrees_apart(a: Bearing, b: Bearing) -> Int {
  claim 0 <= result <= 180
  claim (a + result) % 360 == b or (b + result) % 360 == a

  min((a - b).abs(), 360 - (a - b).abs())
}

// The sines of 0°, 5° and so on up to 90°, in thousandths. With whole numbers, the prover can
// follow a lamp all the way to its place on the screen.
const sines: [Thousandths] = [
  0, 87, 174, 259, 342, 423, 500, 574, 643, 707, 766, 819, 866, 906, 940, 966, 985, 996, 1000,
]

pub type Thousandths = Int where -1000 <= it <= 1000

// How much of a step forward on this heading goes to the viewer's right.
pub fn sine(heading: Heading) -> Thousandths {
  claim (result > 0) == (0 < heading < 180)
  claim (result < 0) == (heading > 180)

  half_turn = heading % 180
  size = sines[min(half_turn, 180 - half_turn) / step]
  if heading < 180 { size } else { -size }
}

pub fn cosine(heading: Heading) -> Thousandths { sine((heading + 90) % 360) }

test "the table of sines agrees with trigonometry" {
  for heading in headings {
    expect F64(sine(heading)) == (F64(heading).to_radians().sin() * 1000.0).round()
    expect F64(cosine(heading)) == (F64(heading).to_radians().cos() * 1000.0).round()
  }
}

expect turned(355, 2) == 5 and turned(0, -1) == 355
expect viewer_bearing(180) == 0 and viewer_bearing(90) == 90 and viewer_bearing(270) == 270
expect degrees_apart(350, 20) == 30
