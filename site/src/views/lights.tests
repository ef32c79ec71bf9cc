import test_tabs { BrowserTab, css, open_blank_tab }
import ../helpers { answer }

with test_tabs

fn open_with_letters() -> BrowserTab {
  tab = open_blank_tab()
  tab.store(:local, "boat-lights.letters", "true")
  tab.visit("/")
  tab
}

test "the lamps on the model have letters too" {
  tab = open_with_letters()
  answer(tab, "Ship", 270)
  expect tab.texts(css(".fitting .letter")) == ["W", "W", "R"]
}

test "on a small phone, the letters of the widest lights aren't cut off" {
  tab = open_with_letters()
  tab.resize(340, 640)
  answer(tab, "Anchored ship", 90)
  edge = tab.bounding_box(css(".swatch:last-child svg"))
  for letter in tab.bounding_boxes(css(".swatch:last-child .letter")) {
    expect letter.x + letter.width <= edge.x + edge.width
  }
}
