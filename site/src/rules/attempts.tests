import ./helpers { attempt }

test "the angle is blamed only when it was misjudged" {
  expect not attempt(:trawler, 90, :pilot_boat, 90).is_angle_missed()
  expect attempt(:trawler, 90, :trawler, 270).is_angle_missed()
  expect attempt(:trawler, 90, :pilot_boat, 270).is_angle_missed()
  expect attempt(:ship, 120, :motorboat, 240).is_angle_missed()
  expect not attempt(:anchored_boat, 90, :sailboat, 90).is_angle_missed()

  // A sternlight might well be an anchor light, which says nothing of her heading.
  expect not attempt(:sailboat, 0, :anchored_ship, 180).is_angle_missed()
}
