// Lofts a hull from a few measurements.
import ./solids { Face, Paint, Point, at }

pub data Hull {
  stern: F64,
  bow: F64,
  half_beam: F64,
  freeboard: F64,
  // How much higher the deck is at the bow than at the stern.
  sheer: F64,
  // How far along the hull it starts to narrow toward the bow, from 0 to 1.
  shoulder: F64 = 0.45,
  paint: Paint,
  trim: Paint = :white,
  deck_paint: Paint = :teak,
}

// The hull's cross sections, from the stern to the bow. They're closer where it curves most.
const stations = [0.0, 0.2, 0.42, 0.6, 0.74, 0.85, 0.94, 1.0]

// A point on the hull. `side` is 1 for starboard and -1 for port, and `height` is 0 at the
// waterline and 1 at the deck.
fn Hull.point(self, station: F64, side: F64, height: F64) -> Point {
  bow_taper = 1.0 - (max(station - @shoulder, 0.0) / (1.0 - @shoulder)).pow(2.2)
  stern_taper = 1.0 - 1.3 * max(0.42 - station, 0.0).powi(2)
  overhang = (1.0 - height) * (16.0 * station.powi(3) - 5.0 * (1.0 - station).powi(3))
  at(
    @stern + (@bow - @stern) * station - overhang,
    side * @half_beam * bow_taper * stern_taper * (0.8 + 0.2 * height),
    (@freeboard + @sheer * station.powi(3)) * height,
  )
}

pub fn Hull.deck(self) -> Face {
  starboard_edge = stations.map(station => @point(station, 1.0, 1.0))
  port_edge = stations.reversed().map(station => @point(station, -1.0, 1.0))
  Face { corners: starboard_edge + port_edge, paint: @deck_paint }
}

pub fn Hull.sides(self) -> List<Face> {
  @band(0.0, 0.16, :rust) + @band(0.16, 0.84, @paint) + @band(0.84, 1.0, @trim)
}

// A stripe that goes all the way round the hull.
fn Hull.band(self, low: F64, high: F64, paint: Paint) -> List<Face> {
  inside = Point { up: @freeboard * (low + high) / 2.0 }
  transom = [
    @point(0.0, -1.0, low),
    @point(0.0, 1.0, low),
    @point(0.0, 1.0, high),
    @point(0.0, -1.0, high),
  ]
  var faces: List<Face> = [solids.wall(transom, inside, paint)]
  for side in [-1.0, 1.0] {
    for i in 1..stations.size {
      (aft, fore) = (stations[i - 1], stations[i])
      plank = [
        @point(aft, side, low),
        @point(fore, side, low),
        @point(fore, side, high),
        @point(aft, side, high),
      ]
      faces.push(solids.wall(plank, inside, paint))
    }
  }

  faces
}
