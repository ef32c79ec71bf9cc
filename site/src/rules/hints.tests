import ./helpers { every_reading, may_show, textbook_lights }

test "in every view, a hint crosses out four types that can't show the lights, or all three" {
  set_time_limit(120s)
  readings = every_reading()
  for seed, truth in readings {
    lights = textbook_lights(truth)
    crossed_out = cross_out(truth.pattern(), u32(seed))
    expect crossed_out.size == if lights == "a lone white light" { 3 } else { 4 }
    expect Set.of(crossed_out).size == crossed_out.size and not crossed_out.has(truth.vessel)
    expect not readings.any(it => crossed_out.has(it.vessel) and may_show(it, lights))
  }
}

test "over a hundred hints on a trawler, each other type is sometimes crossed out and sometimes left" {
  seen = Reading { vessel: :trawler, heading: 240 }.pattern()
  taken = List.filled_by(100, seed => cross_out(seen, u32(seed)))
  for vessel in Vessel.all {
    times = taken.count(it => it.has(vessel))

    // Four in seven would be 57 times.
    expect if vessel == :trawler { times == 0 } else { 40 <= times <= 75 }
  }
}
