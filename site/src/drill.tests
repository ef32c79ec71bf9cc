import test_tabs { BrowserTab, css, open_tab }
import ./helpers {
  answer, answer_rightly, go_on, heading_shown, lights_in_the_dark, turn_to, verdict,
}

with test_tabs

// The first question is a ship on a heading of 130°.
test "the night shows only the dots, and dawn reveals the hull" {
  tab = open_tab("/")
  expect lights_in_the_dark(tab) == "white over white over green"
  expect tab.count(css(".sea .lamp-white")) == 2 and tab.count(css(".sea .lamp-green")) == 1
  expect tab.count(css(".sea *:not(.world, .lamp, .lamp *)")) == 0
  answer(tab, "Ship", 130)
  expect verdict(tab) == "Well read"
  expect tab.count(css(".sea .hull polygon")) > 20
}

test "the model keeps its lamps dark, and needs a type before dawn can come" {
  tab = open_tab("/")
  expect tab.is_disabled("Name a type first")
  tab.click("Ship")
  expect tab.is_enabled("Bring the dawn")
  expect tab.count(css(".model-lamp, .arc")) == 0
}

test "a heading is accepted up to each edge of the arc, and no further" {
  for (heading, expected) in [
    (65, "Not on that heading"),
    (70, "Well read"),
    (175, "Well read"),
    (180, "Not on that heading"),
  ] {
    tab = open_tab("/", browser: "for {heading}")
    answer(tab, "Ship", heading)
    expect verdict(tab) == expected
  }
}

test "a double click neither answers twice nor skips the dawn" {
  tab = open_tab("/")
  tab.click("Motorboat")
  tab.click("Bring the dawn")
  tab.click("Next sighting")
  expect verdict(tab) == "Not that type"
  expect tab.count(css(".bells .wrong")) == 1 and tab.count(css(".bells .right")) == 0
}

test "the next question starts in the dark, with other lights and a blank answer" {
  tab = open_tab("/")
  answer(tab, "Trawler", 90)
  go_on(tab)
  expect tab.is_visible("Sighting 2 of 8")
  expect lights_in_the_dark(tab) != "white over white over green"
  expect not tab.is_checked("Trawler") and heading_shown(tab) == "000°"
}

test "a half-made answer survives a look at the fleet" {
  tab = open_tab("/")
  tab.click("Ship")
  turn_to(tab, 100)
  tab.click("Study the fleet")
  tab.click("Trawler")
  tab.click("Drill")
  expect tab.is_checked("Ship") and heading_shown(tab) == "100°"
}

fn places_of_lamps(tab: BrowserTab) -> List<Text> {
  [1, 2, 3].map(n => tab.attribute(css(".sea :nth-child({n} of .lamp)"), "transform") else "")
}

// The sine of 130° is 0.766, and its cosine is -0.643.
test "the dots are drawn where the lamps are, and stay on them at dawn" {
  tab = open_tab("/")
  places: List<Text> = ["translate(-61.28 -108)", "translate(78.132 -76)", "translate(-71.473 -58)"]
  expect places_of_lamps(tab) == places
  answer(tab, "Sailboat", 270)
  expect places_of_lamps(tab) == places
}

test "at night the dots are in the middle of the window, so their height is no clue" {
  tab = open_tab("/")
  (sea, lamps) = (tab.bounding_box(css(".sea")), tab.bounding_box(css(".world")))
  expect (lamps.x + lamps.width / 2.0).is_near(sea.x + sea.width / 2.0, 1.0)
  expect (lamps.y + lamps.height / 2.0).is_near(sea.y + sea.height / 2.0, 1.0)
}

test "later questions cluster on a miss and its lookalike, and say why" {
  set_time_limit(120s)
  tab = open_tab("/")
  var related = 0, reasons = Set<Text>()
  for round in 0..16 {
    if tab.is_visible("Stand another watch") { go_on(tab) }
    lights = lights_in_the_dark(tab)
    is_ship = lights == "white over white over green"
    if round > 0 and (is_ship or lights == "white over green") { related += 1 }

    // She takes every such ship for a motorboat.
    if is_ship { answer(tab, "Motorboat", 90) } else { answer_rightly(tab) }
    for reason in tab.texts(css(".why")) { reasons.add("{lights}: {reason}") }
    go_on(tab)
  }

  // By chance alone, about one of the fifteen would be.
  expect related >= 6
  expect reasons.size == 2
  expect reasons.has("white over white over green: This came back because you misread its pattern.")
  expect reasons.has("white over green: This came up because you took other lights for it.")
}
