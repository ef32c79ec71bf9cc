import test_tabs { BrowserTab, css }
import ../helpers { lights_in_the_dark, middle_of, open_meeting, situation }

with test_tabs

// Where a part of the plan is drawn from the boat: -1, 0 or 1 to the right, and likewise down.
fn offset_of(tab: BrowserTab, part: Str) -> (Int, Int) {
  (boat, other) =
    (middle_of(tab.bounding_box(css(".own-boat"))), middle_of(tab.bounding_box(css(part))))
  (rough_sign(other.0 - boat.0), rough_sign(other.1 - boat.1))
}

fn rough_sign(pixels: F64) -> Int {
  if pixels < -10.0 { -1 } else if pixels > 10.0 { 1 } else { 0 }
}

test "the words and the plan agree on the lights and the wind, and a change of boat keeps both" {
  set_time_limit(240s)
  (heading, lying, offset, wind) = each(
    (90, "on your port bow", (-1, -1), "port"),
    (240, "on your starboard bow", (1, -1), "starboard"),
    (20, "dead ahead", (0, -1), "starboard"),
    (180, "dead astern", (0, 1), "port"),
  )
  told = "The lights are {lying}, and the wind is on your {wind} beam."
  tab = open_meeting("Under sail", :ship, heading, saying: told)
  lights = lights_in_the_dark(tab)
  tab.click("Under power")
  expect situation(tab) == "You're under power. The lights are {lying}. There's risk of collision."
  expect offset_of(tab, ".her-lights") == offset and tab.count(css(".wind")) == 0
  tab.click("Lights only")
  expect situation(tab) == "" and tab.count(css(".plan")) == 0
  tab.click("Under sail")
  expect situation(tab) == "You're under sail. {told} There's risk of collision."
  expect tab.texts(css(".caption")) == ["Lights to the north, {lying}."]
  expect offset_of(tab, ".her-lights") == offset and lights_in_the_dark(tab) == lights
  expect offset_of(tab, ".wind") == (if wind == "port" { -1 } else { 1 }, 0)
}
