import test_tabs { BrowserTab, css, open_tab }
import ../helpers {
  answer, go_to_next_night, heading_shown, lamp_colors, lights_in_the_dark, open_showing, revealed,
  verdict,
}
import ../rules/helpers as rule_helpers { attempt }
import ../rules/sighting { Reading }

with test_tabs

fn explanation(tab: BrowserTab) -> Text { tab.texts(css("#verdict p"))[0] }

test "a wrong heading is shown beside the truth, with the headings that would have done" {
  tab = open_tab("/")
  answer(tab, "Ship", 270)
  expect explanation(tab)
    == "She was a ship on 130°. Your ship can show that pattern, but not on 270°."
  expect tab.is_visible("A green sidelight is her starboard side, so she's moving to your right.")
  expect tab.texts(css(".swatch figcaption"))
    == ["You saw white over white over green", "Your answer would show white over white over red"]
  expect lamp_colors(tab, ".swatch:first-child .lamp") == ["white", "white", "green"]
  expect lamp_colors(tab, ".swatch:last-child .lamp") == ["white", "white", "red"]
  expect tab.attribute(css(".swatch:first-child .lamp-green"), "transform")
    == "translate(-71.473 -58)"
  expect tab.attribute(css(".swatch:last-child .lamp-red"), "transform") == "translate(74 -58)"
  expect tab.texts(css(".fitting figcaption"))[0].starts_with("Your model.")
  expect tab.texts(css(".facts li"))
    == ["Motorboat with a second masthead light added 070° to 175°", "Ship 070° to 175°"]
  expect tab.attribute(css(".bow"), "transform") == "rotate(270)"

  // The band runs from 67.5° to 177.5°, at a radius of 169.
  band = tab.attribute(css(".band"), "d") else ""
  expect band.starts_with("M 156.1 -64.7 ") and band.ends_with(" 7.4 168.8")
}

test "after a wrong type, the real vessel is shown, and she can be looked over" {
  tab = open_tab("/")
  answer(tab, "Anchored ship", 270)
  expect explanation(tab)
    == "She was a ship on 130°. You said an anchored ship, which in this fleet never shows that pattern."
  expect tab.attribute(css(".bow"), "transform") == "rotate(130)"
  expect tab.texts(css(".fitting figcaption"))[0].starts_with("The real vessel.")
  tab.click("Look her over")
  expect tab.is_checked("Ship") and heading_shown(tab) == "130°"
  tab.click("Drill")
  expect verdict(tab) == "Not that type"
}

// Misses the first question with an answer that the drill will bring back as a lookalike.
fn find_lone_white_light() -> BrowserTab {
  tab = open_tab("/")
  for _ in 0..30 {
    if lights_in_the_dark(tab) == "a lone white light" { return tab }
    answer(tab, "Anchored boat", 0)
    go_to_next_night(tab)
  }

  panic("no lone white light came up")
}

test "any valid reading of a lone white light is accepted" {
  reading = each(
    ("Sailboat", 65),
    ("Schooner", 20),
    ("Motorboat", 295),
    ("Ship", 0),
    ("Anchored boat", 180),
  )
  tab = find_lone_white_light()
  misses = tab.count(css(".bells .wrong"))
  answer(tab, reading.0, reading.1)
  expect verdict(tab) == if reading.0 == "Anchored boat" { "Well read" } else { "That fits too" }
  expect tab.count(css(".bells .wrong")) == misses and tab.count(css(".bells .right")) == 1
  expect tab.texts(css(".facts li")) == [
    "Sailboat 295° through north to 065°",
    "Schooner with red over green left off 295° through north to 065°",
    "Motorboat 295° through north to 065°",
    "Ship 295° through north to 065°",
    "Anchored boat any heading",
  ]

  // The band is for the type that she named. It ends at 67.5°, or goes all the way round.
  band = tab.attribute(css(".band"), "d") else ""
  expect band.ends_with(if reading.0 == "Anchored boat" { " -7.4 -168.8" } else { " 156.1 -64.7" })
}

test "two white lights in line are accepted from either end, and each end gets a band" {
  tab = open_showing(Reading { vessel: :anchored_ship, heading: 0 })
  answer(tab, "Anchored ship", each(0, 180))
  expect verdict(tab) == "Well read"
  expect tab.texts(css(".facts li"))
    == ["Anchored boat with a second anchor light added 000° or 180°", "Anchored ship 000° or 180°"]
  expect tab.count(css(".band")) == 2
}

test "dawn accepts the optional lamps and no others, and lists the readings that need them" {
  set_time_limit(120s)
  power: List<Text> = [
    "Motorboat with a second masthead light added 070° to 175°",
    "Ship 070° to 175°",
  ]
  anchor: List<Text> = [
    "Anchored boat with a second anchor light added 005° to 175°",
    "Anchored ship 005° to 175°",
  ]
  small: List<Text> = ["Motorboat 070° to 175°"]
  bare: List<Text> = ["Sailboat 070° to 175°", "Schooner with red over green left off 070° to 175°"]
  lit: List<Text> = ["Sailboat with red over green added 180°", "Schooner 180°"]
  (it, headline, list) = each(
    (attempt(:ship, 120, :motorboat, 150), "That fits too", power),
    (attempt(:ship, 120, :motorboat, 240), "Not on that heading", power),
    (attempt(:motorboat, 120, :ship, 120), "Not that type", small),
    (attempt(:sailboat, 90, :schooner, 150), "That fits too", bare),
    (attempt(:schooner, 180, :sailboat, 180), "That fits too", lit),
    (attempt(:schooner, 180, :sailboat, 175), "Not on that heading", lit),
    (attempt(:anchored_ship, 90, :anchored_boat, 45), "That fits too", anchor),
    (attempt(:anchored_ship, 90, :anchored_boat, 270), "Not on that heading", anchor),
  )
  tab = open_showing(it.truth)
  answer(tab, it.answer.vessel.label, it.answer.heading)
  expect revealed(tab).vessel == it.truth.vessel
  expect verdict(tab) == headline and tab.texts(css(".facts li")) == list
}

test "her model and her answer's picture carry the lamps that her type needs, on any heading" {
  set_time_limit(120s)
  (it, lights) = each(
    (attempt(:ship, 120, :motorboat, 150), "white over white over green"),
    (attempt(:ship, 120, :motorboat, 240), "white over white over red"),
    (attempt(:schooner, 180, :sailboat, 175), "red over green over green"),
    (attempt(:sailboat, 90, :schooner, 270), "a lone red light"),
    (attempt(:anchored_ship, 90, :anchored_boat, 270), "white over white, higher on the left"),
    // Her usual lamps could show these lights, so she keeps them.
    (attempt(:anchored_boat, 90, :motorboat, 180), "white over green beside red"),
  )
  colors =
    ["white", "red", "green"].flat_map(color => List.filled(Size(lights.count(color)), "{color}"))
  tab = open_showing(it.truth)
  answer(tab, it.answer.vessel.label, it.answer.heading)
  expect lamp_colors(tab, ".fitting .model-lamp") == colors
  expect lamp_colors(tab, ".fitting .arc.seen") == colors
  expect tab.count(css(".band")) == 1
  if it.is_right() { return }
  for screen in ["Drill", "Logbook"] {
    tab.click(screen)
    expect tab.texts(css(".swatch:last-child figcaption")) == ["Your answer would show {lights}"]
    expect lamp_colors(tab, ".swatch:last-child .lamp") == colors
  }
}

test "the motorboat has a mast for her second light, and the band of the ship's headings" {
  tab = open_tab("/")
  masts = css(`polygon[stroke-width="2.2"]:is(#turntable *, .fitting *)`)
  tab.click("Motorboat")
  expect tab.count(masts) == 1
  answer(tab, "Motorboat", 240)
  expect tab.count(masts) == 2
  band = tab.attribute(css(".band"), "d") else ""
  expect band.starts_with("M 156.1 -64.7 ") and band.ends_with(" 7.4 168.8")
}

test "after a wrong type, her answer and the real vessel both have their usual lamps" {
  tab = open_tab("/")
  answer(tab, "Schooner", 90)
  expect lamp_colors(tab, ".swatch:last-child .lamp") == ["red", "green", "green"]
  expect lamp_colors(tab, ".fitting .model-lamp") == ["white", "white", "green"]
}
