// Turns a model into flat, shaded shapes, in the order in which to paint them.
import ./hulls { Hull }
import ./solids { Face, Paint, Point, at }

// The structures stand on the deck one behind another, and are listed from the stern to the bow.
// Each one's faces are listed from the bottom up.
pub data Model { hull: Hull, structures: List<List<Face>> }

// Both angles are in degrees. With no tilt, the view is from sea level, as it is for the lamps.
pub data Camera { heading: F64, tilt: F64 = 0.0 }

// `points` is written as an SVG polygon takes it.
pub data Shape { points: Text, red: Int, green: Int, blue: Int, outline: F64 }

// Where a point falls in the picture, whose origin is the middle of the waterline. y goes down.
pub fn Camera.place(self, point: Point) -> (F64, F64) {
  tilt = @tilt.to_radians()
  (point.dot(@right()), -(point.up * tilt.cos() + point.dot(@away()) * tilt.sin()))
}

fn Camera.right(self) -> Point {
  at(@heading.to_radians().sin(), @heading.to_radians().cos(), 0.0)
}

fn Camera.away(self) -> Point {
  at(@heading.to_radians().cos(), -@heading.to_radians().sin(), 0.0)
}

fn Camera.toward_viewer(self) -> Point {
  Point { up: @tilt.to_radians().sin() } - @away() * @tilt.to_radians().cos()
}

// The nearer end's structures cover the farther end's, and the near side of the hull covers both.
pub fn Camera.shapes(self, model: Model) -> List<Shape> {
  is_bow_farther = @away().forward > 0.0
  structures = if is_bow_farther { model.structures.reversed() } else { model.structures }
  var faces: List<Face> = [model.hull.deck()]
  for structure in structures { faces.extend(structure) }
  faces.append(model.hull.sides())
  faces.filter_map(face => @shape_of(face))
}

fn Camera.shape_of(self, face: Face) -> Shape? {
  normal = face.outward else solids.normal_of(face.corners)
  is_turned_away = normal.dot(@toward_viewer()) < 0.001
  if is_turned_away and face.outward is not none { return none }

  // The sun rises in the east, which is on the viewer's right. Its light is warm, and shade is
  // blue.
  sun = @right() * 0.62 - @away() * 0.55 + Point { up: 0.56 }
  light = 0.5 + 0.5 * sun.dot(if is_turned_away { normal * -1.0 } else { normal })
  Shape {
    points: face.corners.map(corner => svg_point(@place(corner))).join(" "),
    red: channel(face.paint.red * (0.44 + 0.66 * light)),
    green: channel(face.paint.green * (0.48 + 0.56 * light)),
    blue: channel(face.paint.blue * (0.66 + 0.3 * light)),
    outline: face.outline,
  }
}

fn svg_point(place: (F64, F64)) -> Text { "{place.0.to_fixed(1)},{place.1.to_fixed(1)}" }

fn channel(amount: F64) -> Int { amount.to_int_clamped(0, 255) }
