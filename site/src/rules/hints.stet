// Chooses the types that a hint crosses out. The seed is passed in, so the choice can be proved.
import random
import ./compass { Heading }
import ./fleet { Vessel }
import ./marking
import ./sighting { Pattern, Reading }

const most_crossed_out = 4

// This isn't told the true vessel, so it can't give away more than the dots do. Five types fit a
// lone white light, which leaves only three to cross out.
pub fn cross_out(seen: Pattern, seed: u32) -> List<Vessel> {
  claim every vessel in result { never_fits(vessel, seen) }
  claim every later in 0..result.size {
    every earlier in 0..later { result[earlier] != result[later] }
  }

  claim result.size == min(4, Vessel.all.count(vessel => never_fits(vessel, seen)))

  misfits = Vessel.all.filter(vessel => is_misfit(vessel, seen))
  var rng = random.new(seed)
  rng.sample(misfits, most_crossed_out)
}

fn is_misfit(vessel: Vessel, seen: Pattern) -> Bool {
  claim result == never_fits(vessel, seen)

  marking.fitting_headings(vessel, seen).is_empty()
}

pub spec fn never_fits(vessel: Vessel, seen: Pattern) -> Bool {
  every heading: Heading { not Reading { vessel, heading }.fits(seen) }
}
