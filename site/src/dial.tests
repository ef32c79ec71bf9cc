fn heading_at(degrees: F64) -> Heading? {
  x = radius * degrees.to_radians().sin()
  y = -radius * degrees.to_radians().cos() * squash()
  heading_toward((x - left) / width, (y - top) / height)
}

test "the bow points to the spot on the slanted card, to the nearest five degrees" {
  expect heading_at(44.0) == 45 and heading_at(91.0) == 90
  expect heading_at(228.0) == 230 and heading_at(350.0) == 350
}

test "a rough aim is enough for straight on or straight away" {
  expect heading_at(174.0) == 180 and heading_at(186.0) == 180
  expect heading_at(354.0) == 0 and heading_at(6.0) == 0
  expect heading_at(171.0) == 170
}

expect heading_toward(0.5, -top / height) is none
expect heading_toward(F64.nan(), F64.nan()) is none
expect next_point(0, 1) == 45 and next_point(50, 1) == 90 and next_point(355, 1) == 0
expect next_point(0, -1) == 315 and next_point(50, -1) == 45 and next_point(45, -1) == 0
expect wedge(0.0, 180.0, 10.0).contains("0 0 1 10.0 ")
