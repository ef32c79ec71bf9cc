import test_tabs { css, open_tab }

with test_tabs

test "each tile has a portrait of the vessel that it names" {
  tab = open_tab("/")
  for i, vessel in Vessel.all {
    tile = ".tiles label:nth-child({i + 1})"
    shapes = Camera { heading: 112.0, tilt: 8.0 }.shapes(shipyard.model_of(vessel))
    expect tab.texts(css(tile)) == [vessel.label]
    expect tab.attribute(css("{tile} polygon:first-child"), "points") == shapes[0].points
    expect tab.count(css("{tile} polygon")) == shapes.size
  }
}
