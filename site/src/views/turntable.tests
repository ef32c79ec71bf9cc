import test_tabs { BrowserTab, css, open_tab }
import ../helpers { heading_shown, model, open_study }

with test_tabs

// Where a compass point is on the rim of the card, in pixels.
fn rim(tab: BrowserTab, east: F64, north: F64) -> (F64, F64) {
  scale = tab.bounding_box(model).width / 400.0
  ((200.0 + 150.0 * east) * scale, (128.0 - 88.0 * north) * scale)
}

fn point_to(tab: BrowserTab, east: F64, north: F64) {
  (x, y) = rim(tab, east, north)
  tab.point_at(model, x, y)
}

test "the bow follows a drag, and stays where it's let go" {
  tab = open_study()
  point_to(tab, 1.0, 0.0)
  expect heading_shown(tab) == "130°"
  tab.pointer_down()
  expect heading_shown(tab) == "090°"
  point_to(tab, -0.7, -0.7)
  tab.pointer_up()
  point_to(tab, 0.0, 1.0)
  expect tab.texts(css(".readout")) == ["225° pointing toward you and to the left"]
  expect tab.attribute(css(".bow"), "transform") == "rotate(225)"
}

test "a second finger is ignored, and a canceled touch doesn't leave the model stuck" {
  tab = open_study()
  (east, west) = (rim(tab, 1.0, 0.0), rim(tab, -1.0, 0.0))
  tab.finger_down(model, east.0, east.1)
  tab.finger_down(model, west.0, west.1, finger: 2)
  expect heading_shown(tab) == "090°"
  tab.cancel_touch()
  tab.finger_down(model, west.0, west.1, finger: 3)
  expect heading_shown(tab) == "270°"
}

test "the keys and the buttons turn the model, and it goes on round through north" {
  tab = open_study()
  tab.press_in(model, "left")
  expect heading_shown(tab) == "125°"
  for _ in 0..3 { tab.press("shift+left") }
  expect heading_shown(tab) == "000°"
  tab.click("Turn to port")
  expect heading_shown(tab) == "355°"
  tab.click("Turn to starboard")
  tab.press_in(model, "right")
  expect heading_shown(tab) == "005°"
}

test "Up and Down turn the model too, but not with Ctrl, Alt or Meta, and nor does the right button" {
  tab = open_tab("/")
  tab.focus(model)
  for (key, heading) in [("up", "005°"), ("shift+up", "045°"), ("down", "040°")] {
    tab.press(key)
    expect heading_shown(tab) == heading
  }

  for key in ["ctrl+up", "alt+up", "meta+up"] {
    tab.press(key)
    expect heading_shown(tab) == "040°"
  }

  point_to(tab, -1.0, 0.0)
  tab.right_click(model)
  expect heading_shown(tab) == "040°"
  point_to(tab, -1.0, 0.0)
  tab.pointer_down()
  expect heading_shown(tab) == "270°"
}
