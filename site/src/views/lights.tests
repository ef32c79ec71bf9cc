import json
import test_tabs { BrowserTab, css, open_blank_tab }
import ../helpers { answer, model }
import ../rules/fleet { Vessel }
import ../rules/helpers as rule_helpers { attempt }
import ../rules/logbook { Logbook }

with test_tabs

fn open_with_letters() -> BrowserTab {
  tab = open_blank_tab()
  tab.store(:local, "boat-lights.letters", "true")
  tab.visit("/")
  tab
}

test "the lamps on the model have letters too" {
  tab = open_with_letters()
  answer(tab, "Ship", 270)
  expect tab.texts(css(".fitting .letter")) == ["W", "W", "R"]
}

test "on a small phone, the letters of the widest lights aren't cut off" {
  tab = open_with_letters()
  tab.resize(340, 640)
  answer(tab, "Anchored ship", 90)
  edge = tab.bounding_box(css(".swatch:last-child svg"))
  for letter in tab.bounding_boxes(css(".swatch:last-child .letter")) {
    expect letter.x + letter.width <= edge.x + edge.width
  }
}

table initial(color: Color) -> Text {
  :white => "W"
  :red   => "R"
  :green => "G"
}

// Each lamp in the picture has its color's initial, level with it, clear of it and in the frame.
fn expect_letters(tab: BrowserTab, picture: Str, reading: Reading) {
  expect tab.texts(css("{picture} .letter")) == reading.dots().map(dot => initial(dot.color))
  frame = tab.bounding_box(css(picture))
  lamps = tab.bounding_boxes(css("{picture} :is(.bulb, .model-lamp)"))
  for i, letter in tab.bounding_boxes(css("{picture} .letter")) {
    (place, lamp) = (helpers.middle_of(letter), helpers.middle_of(lamps[i]))
    expect place.1.is_near(lamp.1, 2.0)
    expect lamps[i].width / 2.0 < (place.0 - lamp.0).abs() < 3.0 * lamps[i].width
    expect frame.x <= letter.x and letter.x + letter.width <= frame.x + frame.width
  }
}

test "on a small phone, every vessel's lamps have their letters, at sea, on the model and in a swatch" {
  set_time_limit(240s)
  tab = open_with_letters()
  tab.resize(340, 640)
  tab.click("Study the fleet")
  for heading in [135, 180, 225, 270, 315, 0, 45, 90] {
    tab.press_in(model, "shift+right")
    if heading % 90 != 0 { continue }
    for i, vessel in Vessel.all {
      tab.press("{i + 1}")
      expect_letters(tab, ".sea", Reading { vessel, heading })
      expect_letters(tab, "#turntable > svg", Reading { vessel, heading })
    }
  }

  tab.click("Logbook")
  for vessel in Vessel.all {
    miss = attempt(vessel, 90, if vessel == :trawler { :ship } else { :trawler }, 270)
    tab.store(:local, "boat-lights.logbook", json.encode(Logbook { attempts: [miss] }))
    expect_letters(tab, ".swatch:first-child svg", miss.truth)
    expect_letters(tab, ".swatch:last-child svg", miss.answer)
  }
}
