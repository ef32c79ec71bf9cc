fn arcs_over(viewer: Bearing) -> List<Arc> { Arc.all.filter(arc => arc.covers(viewer)) }

test "both sidelights show from dead ahead, and only one from a degree to either side" {
  expect arcs_over(0) == [:masthead, :starboard, :port, :all_round]
  expect arcs_over(1) == [:masthead, :starboard, :all_round]
  expect arcs_over(359) == [:masthead, :port, :all_round]
}

test "the sternlight takes over at 22.5° abaft each beam" {
  expect arcs_over(112) == [:masthead, :starboard, :all_round]
  expect arcs_over(113) == [:stern, :all_round]
  expect arcs_over(247) == [:stern, :all_round]
  expect arcs_over(248) == [:masthead, :port, :all_round]
}
