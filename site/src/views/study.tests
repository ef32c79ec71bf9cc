import test_tabs { css }
import ../helpers { model, open_study }

with test_tabs

test "one vessel is chosen at a time" {
  tab = open_study()
  expect tab.is_checked("Motorboat")
  tab.click("Trawler")
  expect tab.is_checked("Trawler") and not tab.is_checked("Motorboat")
}

test "without daylight there's nothing to see but the lamps" {
  tab = open_study()
  expect tab.count(css(".sea .hull")) == 1
  tab.click("Daylight")
  expect tab.count(css(".sea .lamp")) == 2
  expect tab.count(css(".sea *:not(.world, .lamp, .lamp *)")) == 0
}

test "the list of lamps says which are in sight as the vessel turns" {
  tab = open_study()
  expect tab.texts(css(".facts li")) == [
    "Masthead light, white, 225° in sight",
    "Starboard sidelight, green, 112.5° in sight",
    "Port sidelight, red, 112.5° hidden",
    "Sternlight, white, 135° hidden",
  ]

  for _ in 0..2 { tab.press_in(model, "shift+left") }
  expect tab.texts(css(".facts li > :last-child")) == ["hidden", "hidden", "hidden", "in sight"]
  expect tab.is_visible("You see a lone white light.")
}
