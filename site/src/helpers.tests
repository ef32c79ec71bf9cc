import test_tabs { BrowserTab, css, open_tab, wait }

pub const model = css("#turntable")

pub fn heading_shown(tab: BrowserTab) -> Text { tab.texts(css(".readout b")).join("") }

pub fn open_study() -> BrowserTab {
  tab = open_tab("/")
  tab.click("Study the fleet")
  tab
}

// Turns the model by its keys, from a heading of 000°.
pub fn turn_to(tab: BrowserTab, heading: Int) {
  for _ in 0..heading / 45 { tab.press_in(model, "shift+right") }
  for _ in 0..heading % 45 / 5 { tab.press_in(model, "right") }
}

pub fn answer(tab: BrowserTab, vessel: Str, heading: Int) {
  tab.click(vessel)
  turn_to(tab, heading)
  tab.click("Bring the dawn")
}

pub fn go_on(tab: BrowserTab) {
  wait(1s)
  tab.click(css(".onward .primary"))
}

pub fn verdict(tab: BrowserTab) -> Text { tab.texts(css("#verdict h2")).join("") }

pub fn lights_in_the_dark(tab: BrowserTab) -> Text {
  label = tab.attribute(css(".sea"), "aria-label") else panic("the sea has no label")
  label.strip_prefix("In the dark: ") else panic("it isn't dark")
}
