import ./camera { Model }
import ./fittings { amidships, ground_tackle, mast, yard }
import ./hulls { Hull }
import ./solids { Block, Face, Paint, rope }

const ship_hull = Hull {
  stern: -124.0,
  bow: 126.0,
  half_beam: 26.0,
  freeboard: 26.0,
  sheer: 7.0,
  shoulder: 0.72,
  paint: :navy,
  deck_paint: :steel,
}

// The funnel, the bridge and the after mast, which both ships share.
fn ship_quarters(funnel_paint: Paint) -> List<List<Face>> {
  funnel = Block {
    aft: -115.0,
    fore: -102.0,
    half_width: 7.0,
    base: 26.0,
    top: 70.0,
    rake: 2.0,
    paint: funnel_paint,
  }

  house = Block { aft: -100.0, fore: -68.0, half_width: 19.0, base: 26.0, top: 55.0 }
  bridge = Block {
    aft: -94.0,
    fore: -66.0,
    half_width: 23.0,
    base: 55.0,
    top: 68.0,
    has_windows: true,
  }

  [
    funnel.faces(),
    house.faces() + bridge.faces() + mast(-80.0, 68.0, 107.0) + yard(-80.0, 11.0, 88.0),
  ]
}

pub fn ship() -> Model {
  var structures = ship_quarters(:ochre)
  for bay, paints in [[Paint.rust, :teal], [:ochre, :white], [:teal, :orange], [:white, :rust]] {
    var stack = List<Face>()
    for tier, paint in paints {
      (aft, base) = (-60.0 + 36.0 * F64(bay), 27.0 + 12.0 * F64(tier))
      stack.append(
        Block { aft, fore: aft + 33.0, half_width: 19.0, base, top: base + 12.0, paint }.faces()
      )
    }

    structures.push(stack)
  }

  structures.push(mast(102.0, 30.0, 75.0))
  Model { hull: ship_hull, structures }
}

pub fn anchored_ship() -> Model {
  hatches = [-58.0, -10.0, 38.0].map(aft => {
    Block { aft, fore: aft + 42.0, half_width: 17.0, base: 26.0, top: 36.0, paint: :forest }.faces()
  })

  foredeck = mast(102.0, 30.0, 75.0) + ground_tackle(amidships(122.0, 26.0), amidships(113.0, 55.0))
  forestay = rope(amidships(102.0, 74.0), amidships(125.0, 33.0))
  Model {
    hull: Hull { ..ship_hull, paint: :black },
    structures: [mast(-122.0, 26.0, 41.0)]
      + ship_quarters(:rust)
      + hatches
      + [[forestay] + foredeck],
  }
}
