import ./camera { Model }
import ./fittings { amidships, ground_tackle, mast, yard }
import ./hulls { Hull }
import ./solids { Block, Face, at, rope, sail, spar }

const yacht_hull = Hull {
  stern: -62.0,
  bow: 68.0,
  half_beam: 19.0,
  freeboard: 15.0,
  sheer: 6.0,
  paint: :white,
  trim: :navy,
}

fn yacht_cabin() -> List<Face> {
  Block {
    aft: -30.0,
    fore: 18.0,
    half_width: 11.0,
    base: 15.0,
    top: 25.0,
    rake: 7.0,
    has_windows: true,
  }.faces()
}

pub fn sailboat() -> Model {
  clew = at(-54.0, 22.0, 33.0)
  mainsail = sail([amidships(9.0, 32.0), amidships(9.0, 138.0), clew], :canvas)
  boom = spar(amidships(10.0, 31.0), clew)
  jib = sail([amidships(66.0, 24.0), amidships(12.0, 126.0), at(14.0, 20.0, 30.0)], :white)
  backstay = rope(amidships(-61.0, 16.0), amidships(10.0, 140.0))
  Model {
    hull: yacht_hull,
    structures: [[backstay], yacht_cabin() + mainsail + [boom] + mast(10.0, 25.0, 140.0), jib],
  }
}

pub fn anchored_boat() -> Model {
  furled_sail = spar(amidships(7.0, 34.0), amidships(-48.0, 34.0), paint: :navy, thickness: 5.5)
  rig = mast(10.0, 25.0, 141.0) + yard(10.0, 10.0, 88.0)
  backstay = rope(amidships(-61.0, 16.0), amidships(10.0, 140.0))
  forestay = rope(amidships(67.0, 21.0), amidships(10.0, 134.0))
  Model {
    hull: Hull { ..yacht_hull, paint: :teal, trim: :white },
    structures: [
      [backstay],
      yacht_cabin() + [furled_sail] + rig,
      [forestay] + ground_tackle(amidships(66.0, 19.0), amidships(46.0, 62.0)),
    ],
  }
}

fn gaff_rig(forward: F64, boom_length: F64, top: F64) -> List<Face> {
  (tack, throat) = (amidships(forward - 1.0, 36.0), amidships(forward - 1.0, top - 48.0))
  peak = at(forward - boom_length * 0.7, boom_length * 0.34, top - 22.0)
  clew = at(forward - boom_length, boom_length * 0.36, 38.0)
  spars = [spar(tack, clew, paint: :teak), spar(throat, peak, paint: :teak)]
  sail([tack, throat, peak, clew], :tanbark) + spars + mast(forward, 21.0, top, paint: :teak)
}

pub fn schooner() -> Model {
  bowsprit = spar(amidships(66.0, 27.0), amidships(104.0, 33.0), paint: :teak, thickness: 2.4)
  staysail = sail([amidships(72.0, 32.0), amidships(29.0, 100.0), at(32.0, 16.0, 35.0)], :tanbark)
  jib = sail([amidships(102.0, 35.0), amidships(33.0, 116.0), at(66.0, 14.0, 44.0)], :canvas)
  Model {
    hull: Hull {
      stern: -80.0,
      bow: 76.0,
      half_beam: 21.0,
      freeboard: 22.0,
      sheer: 7.0,
      paint: :forest,
      trim: :ochre,
    },
    structures: [
      gaff_rig(-26.0, 64.0, 148.0),
      gaff_rig(26.0, 47.0, 142.0),
      staysail,
      jib + [bowsprit],
    ],
  }
}

// This stands on the turntable until the student has named a type.
pub fn bare_hull() -> Model {
  Model { hull: Hull { ..yacht_hull, paint: :teak, trim: :tanbark }, structures: [] }
}
