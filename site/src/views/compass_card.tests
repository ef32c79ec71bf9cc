import test_tabs { css, open_tab }
import ../helpers { expect_model, middle_of, model, open_study, turn_to }
import ../rules/sighting { Reading }

with test_tabs

test "the model that she named points the way of its arrow, all round the card" {
  set_time_limit(120s)
  tab = open_tab("/")
  for vessel in Vessel.all {
    tab.click(vessel.label)
    for heading in [45, 90, 135, 180, 225, 270, 315, 0] {
      tab.press_in(model, "shift+right")
      expect tab.attribute(css(".bow"), "transform") == "rotate({heading})"
      expect_model(tab, "#turntable", Reading { vessel, heading }, tilt: dial.tilt)
    }
  }
}

test "at dawn the card has her own model, or the real vessel if the type was wrong" {
  (named, shown) = each(("Ship", 270), ("Trawler", 130))
  tab = open_tab("/")
  tab.click(named)
  turn_to(tab, 270)
  tab.click("Bring the dawn")
  expect_model(tab, ".fitting", Reading { vessel: :ship, heading: shown }, tilt: dial.tilt)
}

// This measures the laid-out page, so it also sees what a style or a transform does.
test "the arrow, the foremast and its light are all on the side to which she's heading" {
  set_time_limit(120s)
  tab = open_study()
  tab.click("Anchored ship")
  hub = middle_of(tab.bounding_box(css(".face")))
  for (is_east, is_north) in [(true, false), (false, false), (false, true), (true, true)] {
    tab.press_in(model, "shift+right")
    arrow = middle_of(tab.bounding_box(css(".arrow")))
    expect (arrow.0 > hub.0, arrow.1 < hub.1) == (is_east, is_north)
    light = middle_of(tab.bounding_boxes(css(".model-lamp"))[0])
    expect (light.0 > hub.0) == is_east
    masts = tab.bounding_boxes(css(`#turntable polygon[stroke-width="2.2"]`))
    expect masts.any(
      mast => middle_of(mast).0.is_near(light.0, 1.0) and mast.y.is_near(light.1, 3.0)
    )
    tab.press_in(model, "shift+right")
  }
}
