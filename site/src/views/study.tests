import test_tabs { BrowserTab, css }
import ../helpers { answer, heading_shown, lamp_colors, model, open_study }

with test_tabs

test "one vessel is chosen at a time" {
  tab = open_study()
  expect tab.is_checked("Motorboat")
  tab.click("Trawler")
  expect tab.is_checked("Trawler") and not tab.is_checked("Motorboat")
  expect tab.texts(css("legend small, .console h3, .reminder")) == [
    "Trawling and making way",
    "Her lamps, under Rule 26(b)",
    "Green over white, trawling at night. The lowest light tells you her heading.",
  ]
}

test "without daylight there's nothing to see but the lamps" {
  tab = open_study()
  expect tab.count(css(".sea .hull")) == 1
  tab.click("Daylight")
  expect tab.count(css(".sea .lamp")) == 2
  expect tab.count(css(".sea *:not(.world, .lamp, .lamp *)")) == 0
}

test "the list of lamps says which are in sight as the vessel turns" {
  tab = open_study()
  expect tab.texts(css(".facts li")) == [
    "Masthead light, white, 225° in sight",
    "Starboard sidelight, green, 112.5° in sight",
    "Port sidelight, red, 112.5° hidden",
    "Sternlight, white, 135° hidden",
  ]

  for _ in 0..2 { tab.press_in(model, "shift+left") }
  expect tab.texts(css(".facts li > :last-child")) == ["hidden", "hidden", "hidden", "in sight"]
  expect tab.is_visible("You see a lone white light.")
}

test "the model lights only the lamps, and the arcs, that face the viewer" {
  tab = open_study()
  expect lamp_colors(tab, ".model-lamp") == ["white", "green"]
  expect lamp_colors(tab, ".arc.seen") == ["white", "green"]
  for _ in 0..2 { tab.press_in(model, "shift+right") }
  expect lamp_colors(tab, ".model-lamp") == ["white", "red", "green"]
  tab.press("right")
  expect lamp_colors(tab, ".model-lamp") == ["white", "red"]
  expect lamp_colors(tab, ".arc.seen") == ["white", "red"]

  // The green arc runs from the bow to 112.5°, at a radius of 126.
  green_arc = tab.attribute(css(".arc.lamp-green"), "d") else ""
  expect green_arc.starts_with("M 0.0 -126.0 ") and green_arc.ends_with(" 116.4 48.2 L 0 0 Z")

  // The red one runs from 247.5° to the bow, and the sternlight's fills the gap.
  red_arc = tab.attribute(css(".arc.lamp-red"), "d") else ""
  expect red_arc.starts_with("M -116.4 48.2 ") and red_arc.ends_with("0.0 -126.0 L 0 0 Z")
  stern_arc = tab.attribute(css(".arc.lamp-white:not(.ring)"), "d") else ""
  expect stern_arc.starts_with("M 116.4 48.2 ") and stern_arc.ends_with(" -116.4 48.2 L 0 0 Z")
}

test "a model that's coming straight on has her green lamp on the viewer's left" {
  tab = open_study()
  for _ in 0..2 { tab.press_in(model, "shift+right") }
  for (color, across) in [("green", -16.0), ("red", 16.0)] {
    place = tab.attribute(css(".model-lamp.lamp-{color}"), "cx")?.to_float() else panic("no place")
    expect place.is_near(across, 0.01)
  }
}

fn is_showing(tab: BrowserTab, name: Str, degrees: Str, has_daylight: Bool) -> Bool {
  tab.is_checked(name)
    and heading_shown(tab) == degrees
    and tab.is_checked("Daylight") == has_daylight
    and tab.is_visible(css(".sea .hull")) == has_daylight
}

test "the study stays as it was left, until “Look her over” or a reload" {
  tab = open_study()
  for control in ["Trawler", "Turn to port", "Daylight", "Logbook", "Study the fleet"] {
    tab.click(control)
  }

  expect is_showing(tab, "Trawler", "125°", false)
  tab.click("Drill")
  answer(tab, "Ship", 90)
  tab.click("Look her over")
  expect is_showing(tab, "Ship", "130°", true) and tab.is_focused(model)
  tab.reload()
  tab.click("Study the fleet")
  expect is_showing(tab, "Motorboat", "130°", true)
}
