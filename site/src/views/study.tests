import test_tabs { css }
import ../helpers { lamp_colors, model, open_study }

with test_tabs

test "one vessel is chosen at a time" {
  tab = open_study()
  expect tab.is_checked("Motorboat")
  tab.click("Trawler")
  expect tab.is_checked("Trawler") and not tab.is_checked("Motorboat")
}

test "without daylight there's nothing to see but the lamps" {
  tab = open_study()
  expect tab.count(css(".sea .hull")) == 1
  tab.click("Daylight")
  expect tab.count(css(".sea .lamp")) == 2
  expect tab.count(css(".sea *:not(.world, .lamp, .lamp *)")) == 0
}

test "the list of lamps says which are in sight as the vessel turns" {
  tab = open_study()
  expect tab.texts(css(".facts li")) == [
    "Masthead light, white, 225° in sight",
    "Starboard sidelight, green, 112.5° in sight",
    "Port sidelight, red, 112.5° hidden",
    "Sternlight, white, 135° hidden",
  ]

  for _ in 0..2 { tab.press_in(model, "shift+left") }
  expect tab.texts(css(".facts li > :last-child")) == ["hidden", "hidden", "hidden", "in sight"]
  expect tab.is_visible("You see a lone white light.")
}

test "the model lights only the lamps, and the arcs, that face the viewer" {
  tab = open_study()
  expect lamp_colors(tab, ".model-lamp") == ["white", "green"]
  expect lamp_colors(tab, ".arc.seen") == ["white", "green"]
  for _ in 0..2 { tab.press_in(model, "shift+right") }
  expect lamp_colors(tab, ".model-lamp") == ["white", "red", "green"]
  tab.press("right")
  expect lamp_colors(tab, ".model-lamp") == ["white", "red"]
  expect lamp_colors(tab, ".arc.seen") == ["white", "red"]

  // The green arc runs from the bow to 112.5°, at a radius of 126.
  green_arc = tab.attribute(css(".arc.lamp-green"), "d") else ""
  expect green_arc.starts_with("M 0.0 -126.0 ") and green_arc.ends_with(" 116.4 48.2 L 0 0 Z")
}
