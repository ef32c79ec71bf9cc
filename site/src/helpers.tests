import json
import test_tabs { BoundingBox, BrowserTab, css, open_blank_tab, open_tab, wait }
import ./models/camera { Camera }
import ./models/shipyard
import ./rules/attempts { Attempt }
import ./rules/compass { Heading }
import ./rules/fleet { Vessel }
import ./rules/helpers as rule_helpers { textbook_action, textbook_lights }
import ./rules/logbook { Logbook }
import ./rules/sighting { Reading }
import ./rules/steering { Action }

pub const model = css("#turntable")
pub const hint = css(".hint")
pub const storage_key = "boat-lights.logbook"

pub fn open_with(stored: Str) -> BrowserTab {
  tab = open_blank_tab()
  tab.store(:local, storage_key, stored)
  tab.visit("/")
  tab
}

pub fn figures(tab: BrowserTab) -> List<Text> { tab.texts(css(".stats dd")) }

pub fn heading_shown(tab: BrowserTab) -> Text { tab.texts(css(".readout b")).join("") }

pub fn open_study() -> BrowserTab {
  tab = open_tab("/")
  tab.click("Study the fleet")
  tab
}

// Turns the model by its keys, from a heading of 000°.
pub fn turn_to(tab: BrowserTab, heading: Int) {
  for _ in 0..heading / 45 { tab.press_in(model, "shift+right") }
  for _ in 0..heading % 45 / 5 { tab.press_in(model, "right") }
}

pub fn answer(tab: BrowserTab, vessel: Str, heading: Int) {
  tab.click(vessel)
  turn_to(tab, heading)
  tab.click("Bring the dawn")
}

pub fn go_on(tab: BrowserTab) {
  wait(1s)
  tab.click(css(".onward .primary"))
}

pub fn go_to_next_night(tab: BrowserTab) {
  go_on(tab)
  if tab.is_visible("Stand another watch") { go_on(tab) }
}

pub fn clear_logbook(tab: BrowserTab) {
  for control in ["Logbook", "Clear the logbook", "Clear it"] { tab.click(control) }
}

// Reads the dots from the screen as a good student would, and gives a vessel and a heading.
pub fn work_out(tab: BrowserTab) -> (Text, Int) {
  lights = lights_in_the_dark(tab)
  if lights.starts_with("white over white, ") {
    return (
      "Anchored ship",
      if lights.ends_with("right") { 90 } else if lights.ends_with("left") { 270 } else { 0 },
    )
  }

  for (lowest, heading) in [("green beside red", 180), ("green", 90), ("red", 270), ("white", 0)] {
    if lights == "a lone {lowest} light" { return ("Sailboat", heading) }
    above = lights.strip_suffix(lowest) else continue
    return (vessel_with(above), heading)
  }

  panic("unknown lights")
}

fn vessel_with(upper_lights: Str) -> Str {
  match upper_lights {
    "" => "Sailboat"
    "red over green over " => "Schooner"
    "white over " => "Motorboat"
    "white over white over " => "Ship"
    "green over white over " => "Trawler"
    "white over red over " => "Pilot boat"
    else => panic("unknown lights")
  }
}

pub fn answer_rightly(tab: BrowserTab) {
  (vessel, heading) = work_out(tab)
  answer(tab, vessel, heading)
}

pub fn verdict(tab: BrowserTab) -> Text { tab.texts(css("#verdict h2")).join("") }

pub fn lights_in_the_dark(tab: BrowserTab) -> Text {
  label = tab.attribute(css(".sea"), "aria-label") else panic("the sea has no label")
  label.strip_prefix("In the dark: ") else panic("it isn't dark")
}

// The color of each element that matches, with the white ones first, then the red and the green.
pub fn lamp_colors(tab: BrowserTab, selector: Str) -> List<Text> {
  var colors = List<Text>()
  for color in ["white", "red", "green"] {
    for _ in 0..tab.count(css("{selector}.lamp-{color}")) { colors.push(color) }
  }

  colors
}

// The vessel that was out there, from the dawn's "She was a ship on 130°".
pub fn revealed(tab: BrowserTab) -> Reading {
  (name, some(rest)) = tab.texts(css("#verdict p"))[0].cut_text(" on ") else panic("no heading")
  label =
    name.strip_prefix("She was a ") else name.strip_prefix("She was an ") else panic("no vessel")
  Reading {
    vessel: Vessel.from_name(label.replace(" ", "_")) else panic("unknown vessel"),
    heading: rest[..3].to_int() else panic("unknown heading"),
  }
}

// A test can't choose the page's random numbers. So this starts one watch after another, each with
// a logbook in which `truth` was missed, which makes it likely to open with those lights.
pub fn reload_until(tab: BrowserTab, truth: Reading, is_done: fn() -> Bool) {
  other = Reading { ..truth, vessel: if truth.vessel == :trawler { :schooner } else { :trawler } }

  // The lights of the latest answer would be passed over, so some others have been read since.
  attempts = [Attempt { truth, answer: other }, Attempt { truth: other, answer: other }]
  for _ in 0..200 {
    tab.store(:local, storage_key, json.encode(Logbook { attempts }))
    tab.reload()
    if is_done() { return }
  }

  panic("that sighting never came up")
}

// The night then has this reading's lights, and any meeting has these words.
pub fn reload_until_showing(tab: BrowserTab, truth: Reading, saying: Str = "") {
  reload_until(
    tab,
    truth,
    () => lights_in_the_dark(tab) == textbook_lights(truth) and situation(tab).contains(saying),
  )
}

pub fn open_showing(truth: Reading) -> BrowserTab {
  tab = open_tab("/")
  reload_until_showing(tab, truth)
  tab
}

fn corners_of(tab: BrowserTab, polygon: Str) -> List<(F64, F64)> {
  points = tab.attribute(css(polygon), "points") else panic("no corners")
  points.split(' ').list().map(point => {
    (x, some(y)) = point.cut(',') else panic("not a point")
    (x.to_float() else panic("bad x"), y.to_float() else panic("bad y"))
  })
}

// Checks that the polygons in `picture` are this vessel on this heading, seen from `tilt` degrees
// above the sea. Her direction is measured from the deck, with no help from the camera.
pub fn expect_model(tab: BrowserTab, picture: Str, reading: Reading, tilt: F64 = 0.0) {
  built = shipyard.model_of(reading.vessel)
  (heading, slant) = (F64(reading.heading).to_radians(), tilt.to_radians())

  // The deck is painted first. Its edge runs from the starboard quarter round the bow.
  deck = corners_of(tab, "{picture} polygon:first-child")
  (starboard, bow, port) = (deck[0], deck[deck.size / 2], deck[deck.size - 1])
  length = built.hull.bow - built.hull.stern
  rise = length * heading.cos() * slant.sin() + built.hull.sheer * slant.cos()
  expect (bow.0 - (starboard.0 + port.0) / 2.0).is_near(length * heading.sin(), 0.2)
  expect ((starboard.1 + port.1) / 2.0 - bow.1).is_near(rise, 0.2)
  if reading.heading % 180 != 90 { expect (starboard.0 > port.0) == (heading.cos() > 0.0) }

  shapes = Camera { heading: F64(reading.heading), tilt }.shapes(built)
  expect tab.count(css("{picture} polygon")) == shapes.size
  expect tab.attribute(css("{picture} polygon:last-child"), "points") == shapes.last()?.points
}

pub fn middle_of(box: BoundingBox) -> (F64, F64) {
  (box.x + box.width / 2.0, box.y + box.height / 2.0)
}

pub fn open_at_the_helm(mode: Str) -> BrowserTab {
  tab = open_tab("/")
  tab.click(mode)
  tab
}

pub fn mode_shown(tab: BrowserTab) -> List<Text> {
  tab.texts(css(".segmented [aria-pressed=true]"))
}

pub fn situation(tab: BrowserTab) -> Text { tab.texts(css("#situation")).join("") }

// Starts a watch with an empty logbook, on this vessel's lights, in a meeting that has these words.
pub fn open_meeting(mode: Str, vessel: Vessel, heading: Heading, saying: Str = "") -> BrowserTab {
  tab = open_at_the_helm(mode)
  reload_until_showing(tab, Reading { vessel, heading }, saying: saying)
  tab.store(:local, storage_key, json.encode(Logbook {}))
  tab
}

pub fn right_action(tab: BrowserTab) -> Action {
  textbook_action(lights_in_the_dark(tab), situation(tab))
}

pub fn wrong_action(tab: BrowserTab) -> Action {
  if right_action(tab) == :give_way { :stand_on } else { :give_way }
}

pub fn meetings_listed(tab: BrowserTab) -> List<Text> {
  tab.texts(css(".meetings :is(p, figcaption)"))
}

pub fn notices(tab: BrowserTab) -> List<Text> { tab.texts(css(".notice p")) }

// Every key in the browser's storage, with its text.
pub fn all_stored(tab: BrowserTab) -> List<Text> {
  tab.stored_keys(:local).map(key => "{key}={tab.stored(:local, key) else ""}")
}

pub fn sightings(tab: BrowserTab) -> Int {
  tab.click("Logbook")
  count = if figures(tab).first() is some(text) { text.to_int() else panic("no count") } else { 0 }
  tab.click("Drill")
  count
}

pub fn is_warned(tab: BrowserTab) -> Bool {
  tab.is_visible("Your changes couldn't be saved on this device.")
}
