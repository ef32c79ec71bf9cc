// Parts that several models share.
import ./solids { Face, Paint, Point, at, spar }

pub fn amidships(forward: F64, up: F64) -> Point { at(forward, 0.0, up) }

pub fn mast(forward: F64, base: F64, top: F64, paint: Paint = :steel) -> List<Face> {
  [spar(amidships(forward, base), amidships(forward, top), paint: paint, thickness: 2.2)]
}

pub fn yard(forward: F64, half_width: F64, up: F64) -> List<Face> {
  [spar(at(forward, -half_width, up), at(forward, half_width, up), thickness: 1.2)]
}

// The cable, and the black ball that marks a vessel at anchor by day.
pub fn ground_tackle(hawse: Point, ball: Point) -> List<Face> {
  [
    spar(hawse, amidships(hawse.forward + 20.0, 0.0), paint: :black, thickness: 1.4),
    spar(ball, ball + Point { up: 0.2 }, paint: :black, thickness: 9.0),
  ]
}
