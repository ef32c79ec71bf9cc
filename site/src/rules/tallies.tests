import ./helpers { attempt }

const evening = [
  attempt(:trawler, 90, :pilot_boat, 90),
  attempt(:trawler, 100, :pilot_boat, 270),
  attempt(:trawler, 110, :motorboat, 90),
  attempt(:trawler, 180, :trawler, 0),
  attempt(:ship, 0, :anchored_boat, 90),
  attempt(:anchored_ship, 90, :anchored_ship, 270),
]

test "another valid reading counts as right, and as no confusion" {
  expect by_vessel(evening, :ship) == Tally { seen: 1, missed: 0 }
  expect by_aspect(evening, :stern) == Tally { seen: 1, missed: 0 }
  expect taken_for(evening, :ship) == []
}

test "a wrong heading is a miss, but not a confusion of types" {
  expect by_vessel(evening, :trawler) == Tally { seen: 4, missed: 4 }
  expect taken_for(evening, :trawler) == [(:pilot_boat, 2), (:motorboat, 1)]
}

test "an angle is missed only where the heading was wrong, on a vessel under way" {
  expect by_aspect(evening, :starboard_beam) == Tally { seen: 3, missed: 1 }
  expect by_aspect(evening, :bow) == Tally { seen: 1, missed: 1 }
  expect by_aspect(evening, :port_beam) == Tally { seen: 0, missed: 0 }
}

expect overall(evening).percent_right() == 16 and overall([]).percent_right() is none
expect aspect_of(70) == :starboard_beam and aspect_of(65) == :starboard_quarter
expect aspect_of(200) == :bow and aspect_of(205) == :port_bow

test "each angle is named for the side that's turned to the viewer" {
  expect [180, 135, 90, 45, 0, 315, 270, 225].map(heading => aspect_of(heading).label) == [
    "Bow", "Starboard bow", "Starboard beam", "Starboard quarter", "Stern", "Port quarter",
    "Port beam", "Port bow",
  ]
}
