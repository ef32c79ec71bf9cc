// The flat faces that a model is made of, and the simple solids that they make up.

// A place on a vessel, in the same units and directions as its lamps.
pub data Point { forward: F64 = 0.0, starboard: F64 = 0.0, up: F64 = 0.0 }
pub Point is vector

pub fn at(forward: F64, starboard: F64, up: F64) -> Point { Point { forward, starboard, up } }

pub fn Point.dot(self, other: Point) -> F64 {
  @forward * other.forward + @starboard * other.starboard + @up * other.up
}

pub fn Point.toward(self, other: Point, share: F64) -> Point { self + (other - self) * share }

pub table Paint | red: F64 | green: F64 | blue: F64 {
  white         | 244.0    | 241.0      | 234.0
  canvas        | 250.0    | 238.0      | 214.0
  tanbark       | 196.0    | 96.0       | 62.0
  teak          | 200.0    | 158.0      | 108.0
  navy          | 44.0     | 74.0       | 122.0
  teal          | 40.0     | 132.0      | 140.0
  forest        | 42.0     | 96.0       | 80.0
  rust          | 164.0    | 62.0       | 50.0
  orange        | 250.0    | 128.0      | 40.0
  ochre         | 226.0    | 176.0      | 70.0
  steel         | 150.0    | 160.0      | 172.0
  black         | 52.0     | 58.0       | 72.0
  glass         | 30.0     | 48.0       | 72.0
}

// A face with no `outward` direction is seen from both sides. Every face is outlined in its own
// color, which hides the seams, and makes one that has only two corners into a spar or a rope.
pub data Face { corners: List<Point>, paint: Paint, outward: Point? = none, outline: F64 = 0.4 }

// A direction of length 1 at right angles to a flat shape, or zero if the shape has no area.
pub fn normal_of(corners: [Point]) -> Point {
  var sum = Point {}
  for i, a in corners {
    b = corners[(i + 1) % corners.size]
    sum += Point {
      forward: a.starboard * b.up - a.up * b.starboard,
      starboard: a.up * b.forward - a.forward * b.up,
      up: a.forward * b.starboard - a.starboard * b.forward,
    }
  }

  length = sum.dot(sum).sqrt()
  if length < 0.001 { Point {} } else { sum / length }
}

fn middle_of(corners: [Point]) -> Point {
  var sum = Point {}
  for corner in corners { sum += corner }
  sum / F64(corners.size)
}

// One face of a solid that has the point `inside` within it.
pub fn wall(corners: List<Point>, inside: Point, paint: Paint) -> Face {
  normal = normal_of(corners)
  is_outward = normal.dot(middle_of(corners) - inside) >= 0.0
  Face { corners, paint, outward: if is_outward { normal } else { normal * -1.0 } }
}

pub fn spar(from: Point, to: Point, paint: Paint = :steel, thickness: F64 = 1.8) -> Face {
  Face { corners: [from, to], paint, outline: thickness }
}

pub fn rope(from: Point, to: Point) -> Face { spar(from, to, paint: :steel, thickness: 0.4) }

// The sail is drawn as facets that meet at a point to leeward, which gives it a belly.
pub fn sail(corners: [Point], paint: Paint) -> List<Face> {
  belly = middle_of(corners) + Point { starboard: 6.0 }
  List.filled_by(corners.size, i => {
    Face { corners: [corners[i], corners[(i + 1) % corners.size], belly], paint }
  })
}

// A box on the centerline. Its front slopes back by `rake`, and it may have a row of windows.
pub data Block {
  aft: F64,
  fore: F64,
  half_width: F64,
  base: F64,
  top: F64,
  paint: Paint = :white,
  rake: F64 = 0.0,
  has_windows: Bool = false,
}

pub fn Block.faces(self) -> List<Face> {
  floor = @outline(@fore, @base)
  roof = @outline(@fore - @rake, @top)
  inside = middle_of(floor + roof)
  var faces = List<Face>()
  for i in 0..4 {
    next = (i + 1) % 4
    side = wall([floor[i], floor[next], roof[next], roof[i]], inside, @paint)
    faces.push(side)
    if @has_windows { faces.append(windows_in(side)) }
  }

  faces.push(wall(roof, inside, @paint))
  faces
}

fn Block.outline(self, fore: F64, up: F64) -> List<Point> {
  [
    at(@aft, -@half_width, up),
    at(fore, -@half_width, up),
    at(fore, @half_width, up),
    at(@aft, @half_width, up),
  ]
}

fn windows_in(side: Face) -> List<Face> {
  along = side.corners[1] - side.corners[0]
  count = (along.dot(along).sqrt() / 13.0).round().to_int_clamped(1, 6)
  List.filled_by(count, i => {
    start = 0.04 + 0.92 * (F64(i) + 0.1) / F64(count)
    end = 0.04 + 0.92 * (F64(i) + 0.9) / F64(count)
    corners =
      [(start, 0.5), (end, 0.5), (end, 0.82), (start, 0.82)].map(it => spot_on(side, it.0, it.1))
    Face { ..side, corners, paint: :glass }
  })
}

fn spot_on(side: Face, across: F64, up: F64) -> Point {
  low = side.corners[0].toward(side.corners[1], across)
  high = side.corners[3].toward(side.corners[2], across)
  low.toward(high, up)
}
