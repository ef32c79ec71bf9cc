import /site/src/rules/helpers { every_reading }
import ./solids { Block }

const hull = Hull {
  stern: -50.0,
  bow: 50.0,
  half_beam: 15.0,
  freeboard: 10.0,
  sheer: 0.0,
  paint: :navy,
}

// Dawn has to put the hull right under the dots, which the rules place by their own arithmetic.
test "the camera puts every lamp where the rules put its dot" {
  for reading in every_reading() {
    lit = reading.vessel.lamps().filter(lamp => lamp.is_seen(reading.heading))
    for i, dot in reading.dots() {
      point = at(F64(lit[i].forward), F64(lit[i].starboard), F64(lit[i].height))
      (x, y) = Camera { heading: F64(reading.heading) }.place(point)
      expect x.is_near(F64(dot.right) / 1000.0, 0.1) and y == -F64(dot.height)
    }
  }
}

test "from above, a bow that points away is higher in the picture" {
  (x, y) = Camera { heading: 0.0, tilt: 30.0 }.place(at(100.0, 0.0, 0.0))
  expect x.is_near(0.0, 0.001) and y.is_near(-50.0, 0.001)
}

test "only the faces of a box that are turned to the viewer are drawn" {
  faces = Block { aft: 0.0, fore: 10.0, half_width: 5.0, base: 0.0, top: 10.0 }.faces()
  expect faces.filter_map(face => Camera { heading: 90.0 }.shape_of(face)).size == 1
  expect faces.filter_map(face => Camera { heading: 45.0, tilt: 30.0 }.shape_of(face)).size == 3
}

test "the nearer of two masts is painted last" {
  aft = solids.spar(at(-20.0, 0.0, 0.0), at(-20.0, 0.0, 40.0), thickness: 2.0)
  fore = solids.spar(at(20.0, 0.0, 0.0), at(20.0, 0.0, 40.0), thickness: 3.0)
  model = Model { hull, structures: [[aft], [fore]] }
  expect Camera { heading: 170.0 }.shapes(model)[1..3].map(shape => shape.outline) == [2.0, 3.0]
  expect Camera { heading: 10.0 }.shapes(model)[1..3].map(shape => shape.outline) == [3.0, 2.0]
}
