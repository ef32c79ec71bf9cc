// That what's needed is in sight in each shape of window. site/layout.css has the layouts.
import test_tabs { BoundingBox, BrowserTab, css, open_blank_tab, open_tab, wait }
import ./helpers {
  answer, heading_shown, hint, model, open_meeting, open_with, reload_until_showing, storage_key,
  verdict,
}
import ./rules/sighting { Reading }

with test_tabs

test "every screen fits a small phone, and the verdict isn't hidden behind the sea" {
  set_time_limit(120s)
  tab = open_tab("/")
  tab.resize(340, 640)
  expect not tab.overflows_horizontally(css("html"))
  answer(tab, "Anchored ship", 90)
  wait(1s)
  expect not tab.bounding_box(css("#verdict")).overlaps(tab.bounding_box(css(".window")))
  expect 0.0 < tab.bounding_box(css("#verdict")).y < 400.0
  for screen in ["Study the fleet", "Logbook", "Drill"] {
    tab.click(screen)
    expect not tab.overflows_horizontally(css("html"))
  }
}

test "on a phone that's held sideways, the verdict isn't hidden behind the buttons" {
  tab = open_tab("/")
  tab.resize(667, 331)
  answer(tab, "Trawler", 90)
  wait(1s)
  told = tab.bounding_box(css("#verdict"))
  expect told.y + told.height <= tab.bounding_box(css(".onward")).y
}

test "in a short window, the button that has the focus isn't hidden behind the way on" {
  tab = open_tab("/")
  tab.resize(1280, 560)
  tab.press("5")
  tab.press("tab")
  expect tab.is_focused("Turn to port")
  expect not tab.bounding_box("Turn to port").overlaps(tab.bounding_box(css(".onward")))
}

// Whether it's all on the screen, and clear of the two things that stay put while the rest scrolls.
fn is_in_sight(tab: BrowserTab, target: Str, screen: BoundingBox) -> Bool {
  box = tab.bounding_box(target)
  -1.0 <= box.y
    and box.y + box.height <= screen.height + 1.0
    and not box.overlaps(tab.bounding_box(css(".window")))
    and not box.overlaps(tab.bounding_box(css(".onward")))
}

test "in a window of any shape, she sees the lights, the control that she's on, and the verdict" {
  set_time_limit(240s)
  (width, height) = each(
    (340, 640),
    (390, 700),
    (568, 280),
    (667, 331),
    (740, 300),
    (760, 520),
    (844, 340),
    (768, 950),
    (1280, 560),
    (1366, 650),
  )
  screen = BoundingBox { x: 0.0, y: 0.0, width: F64(width), height: F64(height) }
  tab = open_tab("/")
  tab.resize(width, height)
  tab.press("5")
  for key in ["tab", "tab", "shift+tab", "shift+tab", "shift+tab"] {
    tab.press(key)
    expect is_in_sight(tab, css(":focus"), screen)
    expect tab.bounding_boxes(css(".sea .bulb")).all(bulb => bulb.overlaps(screen))
  }

  expect not tab.overflows_horizontally(css("html, .window-top, legend small"))
  tab.click("Bring the dawn")
  wait(1s)
  expect is_in_sight(tab, css("#verdict"), screen)
  expect not tab.overflows_horizontally(css("html"))
}

// She may have to scroll down to the sea, but then its lamps and any hull are all in sight.
fn expect_the_sea(tab: BrowserTab, width: Int, height: Int, lamps: Int) {
  parts = css(".sea :is(.bulb, .hull)")
  lowest = tab.bounding_boxes(parts).map(it => it.y + it.height).max() else panic("no lamps")
  if lowest > F64(height) {
    tab.scroll_by(css(".masthead"), 0.0, (lowest - F64(height)).ceil())
  }

  for box in tab.bounding_boxes(parts) {
    expect box.width >= 3.0 and 0.0 <= box.x and box.x + box.width <= F64(width)
    expect 0.0 <= box.y and box.y + box.height <= F64(height)
    expect not tab.bounding_boxes(css(".window-top, .caption")).any(it => it.overlaps(box))
  }

  expect tab.count(css(".sea .bulb")) == lamps and not tab.overflows_horizontally(css("html"))
}

test "in a small, wide window, she sees the lights, answers by pointer alone, and sees the hull" {
  set_time_limit(240s)
  (width, height) = each(
    (320, 170),
    (342, 170),
    (320, 256),
    (360, 320),
    (393, 340),
    (412, 380),
    (480, 320),
    (683, 170),
  )
  tab = open_tab("/")
  tab.resize(width, height)
  expect_the_sea(tab, width, height, 3)
  tab.click("Ship")
  tab.click("Turn to port")
  scale = tab.bounding_box(model).width / 400.0
  tab.point_at(model, 315.0 * scale, 185.0 * scale)
  tab.pointer_down()
  tab.pointer_up()
  expect heading_shown(tab) == "130°"
  tab.click("Bring the dawn")
  wait(3s)
  expect verdict(tab) == "Well read" and tab.is_visible(css(".sea .hull"))
  expect_the_sea(tab, width, height, 3)
  tab.click("Study the fleet")
  expect_the_sea(tab, width, height, 2)
}

test "in the smallest windows, a verdict that speaks of optional lamps is in sight too" {
  set_time_limit(120s)
  (width, height) = each((340, 640), (568, 280), (667, 331))
  tab = open_tab("/")
  tab.resize(width, height)
  answer(tab, "Motorboat", 240)
  wait(1s)
  screen = BoundingBox { x: 0.0, y: 0.0, width: F64(width), height: F64(height) }
  expect is_in_sight(tab, css("#verdict"), screen)
  expect not tab.overflows_horizontally(css("html"))
}

test "at the helm, in a window of any shape, she sees the lights, her action and the verdict" {
  set_time_limit(240s)
  (width, height) = each((340, 640), (390, 700), (568, 280), (844, 340), (1280, 800))
  screen = BoundingBox { x: 0.0, y: 0.0, width: F64(width), height: F64(height) }
  tab = open_tab("/")
  tab.resize(width, height)
  tab.click("Under sail")
  if height == 800 { expect is_in_sight(tab, css(".choices"), screen) }
  for key in ["5", "g", "tab", "tab", "tab"] { tab.press(key) }
  expect tab.is_focused("Give way") and is_in_sight(tab, css(":focus"), screen)
  expect tab.bounding_boxes(css(".sea .bulb")).all(bulb => bulb.overlaps(screen))
  expect tab.bounding_boxes(css(".choices label")).all(label => label.height >= 44.0)
  expect not tab.overflows_horizontally(css("html, .choices label, .segmented"))
  tab.click("Bring the dawn")
  wait(1s)
  expect is_in_sight(tab, css("#verdict"), screen)
  if height >= 640 { expect is_in_sight(tab, css("#action-mark h2"), screen) }
  for shown in ["Logbook", "Drill"] {
    tab.click(shown)
    expect not tab.overflows_horizontally(css("html"))
  }
}

test "on a laptop, the night's controls are all in sight without scrolling" {
  set_time_limit(240s)
  screen = BoundingBox { x: 0.0, y: 0.0, width: 1366.0, height: 680.0 }

  // Lights on the starboard bow take the most words, and a motorboat has the longest description.
  tab = open_meeting(each("Under power", "Under sail"), :motorboat, 240)
  tab.resize(1366, 680)
  for key in ["3", "h"] {
    tab.press(key)
    for part in [
      ".segmented", ".hint", ".tiles", ".turn-buttons", ".plan", "#situation", ".choices",
    ] {
      expect is_in_sight(tab, css(part), screen)
    }

    button = tab.bounding_box(css(".onward .primary"))
    expect is_in_sight(tab, model, screen) and button.y + button.height <= screen.height
    expect tab.bounding_box(css(".masthead")).y == 0.0
    expect not tab.overflows_horizontally(css("html, legend small"))
    expect not tab.bounding_box(hint).overlaps(tab.bounding_box(css("legend small")))
  }
}

test "on a short laptop, the night's controls are all in sight, even under a notice or by touch" {
  set_time_limit(240s)
  (width, height, quirk) = each(
    (1280, 600, "none"),
    (1280, 640, "none"),
    (1366, 625, "none"),
    (1366, 680, "damage"),
    (1366, 680, "touch"),
  )
  screen = BoundingBox { x: 0.0, y: 0.0, width: F64(width), height: F64(height) }
  tab = open_blank_tab()
  if quirk == "touch" { tab.add_touch_screen() }
  if quirk == "damage" { tab.store(:local, storage_key, "hello") }
  tab.visit("/")
  tab.resize(width, height)
  for boat in ["Under sail", "Under power"] {
    tab.click(boat)
    for part in [
      ".segmented", ".hint", ".tiles", "#turntable", ".turn-buttons", "#situation", ".choices",
    ] {
      expect is_in_sight(tab, css(part), screen)
    }

    expect tab.bounding_box(css(".masthead")).y == 0.0
    for box in tab.bounding_boxes(css(".sea .bulb, .onward .primary")) {
      expect box.y + box.height <= screen.height
    }

    // A line of type is about a seventh taller than its size.
    expect tab.bounding_box(css(".you")).height >= 11.5
  }
}

test "on a phone, the hint is big enough for a finger, and she sees what it crosses out" {
  set_time_limit(120s)
  (width, height) = each((340, 640), (390, 700), (667, 331))
  screen = BoundingBox { x: 0.0, y: 0.0, width: F64(width), height: F64(height) }
  tab = open_blank_tab()
  tab.add_touch_screen()
  tab.visit("/")
  tab.resize(width, height)
  for control in ["Under sail", "Motorboat"] { tab.tap(control) }
  expect is_in_sight(tab, hint, screen) and tab.bounding_box(hint).height >= 44.0
  expect not tab.bounding_box(hint).overlaps(tab.bounding_box(css("legend small")))
  expect not tab.overflows_horizontally(css("html, legend small, .hint"))
  tab.tap(hint)
  expect tab.count(css(".crossed-out")) == 4 and is_in_sight(tab, css(".tiles"), screen)
}

test "the notice about a damaged logbook leaves the caption on the screen" {
  set_time_limit(120s)
  (width, height) = each((1280, 800), (768, 950), (667, 331), (340, 640))
  tab = open_with("hello")
  tab.resize(width, height)
  for screen in ["Drill", "Study the fleet"] {
    tab.click(screen)
    (notice, caption) = (tab.bounding_box(css(".notice")), tab.bounding_box(css(".caption")))
    expect 0.0 <= notice.y and caption.y + caption.height <= F64(height)
    expect not notice.overlaps(tab.bounding_box(css(".window")))
  }
}

test "on a small phone, the tallest and the widest lights are in the window, and nothing covers them" {
  set_time_limit(120s)
  wanted =
    each(Reading { vessel: :schooner, heading: 0 }, Reading { vessel: :anchored_ship, heading: 90 })
  tab = open_tab("/")
  tab.resize(340, 640)
  reload_until_showing(tab, wanted)
  (sea, top) = (tab.bounding_box(css(".sea")), tab.bounding_box(css(".window-top")))
  for bulb in tab.bounding_boxes(css(".sea .bulb")) {
    expect sea.x < bulb.x and bulb.x + bulb.width < sea.x + sea.width
    expect top.y + top.height < bulb.y
      and bulb.y + bulb.height < tab.bounding_box(css(".caption")).y
  }
}
