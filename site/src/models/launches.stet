import ./camera { Model }
import ./fittings { amidships, mast, yard }
import ./hulls { Hull }
import ./solids { Block, Face, at, rope, spar }

pub fn motorboat(has_foremast: Bool = false) -> Model {
  saloon = Block {
    aft: -42.0,
    fore: 40.0,
    half_width: 16.0,
    base: 20.0,
    top: 41.0,
    rake: 18.0,
    has_windows: true,
  }

  flybridge = Block {
    aft: -34.0,
    fore: 16.0,
    half_width: 12.0,
    base: 41.0,
    top: 53.0,
    rake: 9.0,
    has_windows: true,
  }

  var structures: List<List<Face>> = [
    saloon.faces() + flybridge.faces() + mast(2.0, 53.0, 79.0) + yard(2.0, 7.0, 66.0),
  ]
  if has_foremast { structures.push(mast(56.0, 25.0, 60.0)) }
  Model {
    hull: Hull {
      stern: -74.0,
      bow: 78.0,
      half_beam: 22.0,
      freeboard: 20.0,
      sheer: 9.0,
      paint: :white,
      trim: :teal,
    },
    structures,
  }
}

pub fn pilot_boat() -> Model {
  wheelhouse = Block {
    aft: -26.0,
    fore: 26.0,
    half_width: 14.5,
    base: 19.0,
    top: 46.0,
    rake: 8.0,
    paint: :orange,
    has_windows: true,
  }

  roof = Block { aft: -29.0, fore: 20.0, half_width: 15.5, base: 46.0, top: 48.5 }
  engine_hatch = Block { aft: -54.0, fore: -30.0, half_width: 9.0, base: 19.0, top: 26.0 }
  Model {
    hull: Hull {
      stern: -66.0,
      bow: 68.0,
      half_beam: 21.0,
      freeboard: 20.0,
      sheer: 9.0,
      paint: :black,
      trim: :orange,
      deck_paint: :steel,
    },
    structures: [
      engine_hatch.faces(),
      wheelhouse.faces() + roof.faces() + mast(-6.0, 48.0, 93.0) + yard(-6.0, 9.0, 64.0),
    ],
  }
}

pub fn trawler() -> Model {
  wheelhouse = Block {
    aft: 0.0,
    fore: 40.0,
    half_width: 15.5,
    base: 26.0,
    top: 56.0,
    rake: 3.0,
    has_windows: true,
  }

  net_drum = Block {
    aft: -42.0,
    fore: -20.0,
    half_width: 12.0,
    base: 24.0,
    top: 38.0,
    paint: :forest,
  }

  derrick = spar(amidships(13.0, 60.0), amidships(-38.0, 86.0), paint: :ochre)
  var gantry = List<Face>()
  for side in [-1.0, 1.0] {
    top = at(-72.0, side * 13.0, 66.0)
    gantry.push(rope(top, at(-122.0, side * 20.0, 0.0)))
    gantry.push(spar(at(-64.0, side * 17.0, 24.0), top, paint: :ochre, thickness: 3.2))
    gantry.push(spar(top, amidships(-72.0, 66.0), paint: :ochre, thickness: 3.2))
  }

  Model {
    hull: Hull {
      stern: -80.0,
      bow: 74.0,
      half_beam: 24.0,
      freeboard: 24.0,
      sheer: 15.0,
      shoulder: 0.55,
      paint: :navy,
    },
    structures: [
      gantry,
      net_drum.faces() + [derrick],
      wheelhouse.faces() + mast(14.0, 56.0, 113.0) + yard(14.0, 10.0, 82.0),
    ],
  }
}
