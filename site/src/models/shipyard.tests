import ./solids { Face, Point, at }

fn faces_of(model: Model) -> List<Face> { model.hull.sides() + model.structures.flat_map(it => it) }

// How far a point is from the nearest edge of a face.
fn distance(point: Point, face: Face) -> F64 {
  var least = F64.infinity()
  for i, start in face.corners {
    edge = face.corners[(i + 1) % face.corners.size] - start
    share = ((point - start).dot(edge) / max(edge.dot(edge), 0.001)).clamp(0.0, 1.0)
    gap = point - (start + edge * share)
    least = min(least, gap.dot(gap).sqrt())
  }

  least
}

test "no lamp hangs in the air" {
  lamp_set = each(LampSet.usual, LampSet.other)
  for vessel in Vessel.all {
    faces = faces_of(model_of(vessel, lamp_set: lamp_set))
    for lamp in vessel.lamps(lamp_set: lamp_set) {
      point = at(F64(lamp.forward), F64(lamp.starboard), F64(lamp.height))
      expect faces.any(face => distance(point, face) <= 4.0)
    }
  }
}

test "every hull is pointed and highest at the bow, and square at the stern" {
  for vessel in Vessel.all {
    deck = model_of(vessel).hull.deck().corners
    (bow, stern) = (deck[deck.size / 2], deck[0])
    expect deck.all(
      corner => stern.forward <= corner.forward <= bow.forward and corner.up <= bow.up
    )
    expect bow.forward > 60.0 and bow.starboard.is_near(0.0, 0.001)
    expect stern.forward < -60.0 and stern.starboard > 10.0
  }
}

test "no two vessels have the same model" {
  for i, vessel in Vessel.all {
    for other in Vessel.all[..i] { expect model_of(vessel) != model_of(other) }
  }
}
