import test_tabs { BoundingBox, css, open_blank_tab }
import ../helpers { expect_model, middle_of, model, open_study }
import ../rules/fleet { Vessel }

with test_tabs

test "by daylight, each hull and its reflection point along her heading" {
  set_time_limit(120s)
  tab = open_study()
  for vessel in Vessel.all {
    tab.click(vessel.label)
    for heading in [135, 180, 225, 270, 315, 0, 45, 90] {
      tab.press_in(model, "shift+right")
      expect_model(tab, ".sea .hull", Reading { vessel, heading })
      expect_model(tab, ".sea .reflection", Reading { vessel, heading })
    }
  }
}

// This measures the laid-out page, so it also sees what a style or a transform does.
test "by daylight, a ship's two masthead lights are on top of her masts" {
  set_time_limit(120s)
  tab = open_study()
  tab.click("Ship")
  for _ in 0..4 {
    tab.press_in(model, "shift+right")
    masts = tab.bounding_boxes(css(`.sea .hull polygon[stroke-width="2.2"]`))
    for bulb in tab.bounding_boxes(css(".sea .lamp-white .bulb")) {
      (x, y) = middle_of(bulb)
      expect masts.any(mast => middle_of(mast).0.is_near(x, 2.0) and mast.y.is_near(y, 6.0))
    }
  }
}
