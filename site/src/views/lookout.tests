import test_tabs { BoundingBox, BrowserTab, css, open_tab }
import ../helpers {
  answer, expect_model, lights_in_the_dark, open_at_the_helm, reload_until, revealed, situation,
}
import ../rules/fleet { Vessel }
import ../rules/helpers as rule_helpers { textbook_lights }
import ../rules/sighting { Reading }

with test_tabs

// All of the page but the lamps: its words, and how many elements it has.
fn all_but_the_lights(tab: BrowserTab) -> (Text, Int) {
  words = tab.screen().replace("(In the dark: {lights_in_the_dark(tab)})", "")
  (words, tab.count(css("body *:not(.sea .lamp, .sea .lamp *)")))
}

// The color and the place of each lamp, from the highest down.
fn lamps_drawn(tab: BrowserTab) -> List<Text> {
  List.filled_by(Size(tab.count(css(".sea .lamp"))), i => {
    lamp = ".sea :nth-child({i + 1} of .lamp)"
    color = ["white", "red", "green"].filter(it => tab.count(css("{lamp}.lamp-{it}")) == 1)
    "{color.join(" and ")} {tab.attribute(css(lamp), "transform") else "nowhere"}"
  })
}

fn lamps_expected(truth: Reading) -> List<Text> {
  truth.dots().map(dot => "{dot.color.name} translate({F64(dot.right) / 1000.0} {-dot.height})")
}

test "from every side, the night shows nothing of a vessel but her lights, and dawn her hull" {
  set_time_limit(240s)
  vessel = Vessel.all[each(0..Vessel.all.size)]
  tab = open_tab("/")
  opening = all_but_the_lights(tab)
  for heading in [0, 90, 180, 270] {
    wanted = Reading { vessel, heading }

    // Whatever else comes up on the way is checked too.
    reload_until(tab, wanted, () => {
      expect all_but_the_lights(tab) == opening
      (lights, lamps) = (lights_in_the_dark(tab), lamps_drawn(tab))
      answer(tab, "Sailboat", 0)
      truth = revealed(tab)
      expect lights == textbook_lights(truth) and lamps == lamps_expected(truth)
      expect lamps_drawn(tab) == lamps
      expect_model(tab, ".sea .hull", truth)
      truth.vessel == vessel and lights == textbook_lights(wanted)
    })
  }
}

// Otherwise a student could learn to tell them apart by something that isn't there at sea.
test "a lone white light looks just the same, whichever vessel it's on" {
  set_time_limit(120s)
  tab = open_tab("/")
  var pictures = List<List<BoundingBox>>()
  for vessel in [Vessel.sailboat, :motorboat, :ship, :anchored_boat] {
    reload_until(tab, Reading { vessel, heading: 45 }, () => {
      if lights_in_the_dark(tab) != "a lone white light" { return false }
      pictures.push(tab.bounding_boxes(css(".sea .lamp *")))
      answer(tab, "Sailboat", 0)
      revealed(tab).vessel == vessel
    })
  }

  for picture in pictures {
    for i, box in picture {
      first = pictures[0][i]
      expect box.x.is_near(first.x, 0.1) and box.y.is_near(first.y, 0.1)
      expect box.width.is_near(first.width, 0.1)
    }
  }
}

test "with the same wind, the night is the same for a motorboat's stern as for an anchored boat" {
  set_time_limit(120s)
  tab = open_at_the_helm("Under sail")
  var nights = Set<(Text, Int)>()
  for vessel in [Vessel.motorboat, :anchored_boat] {
    reload_until(tab, Reading { vessel, heading: 20 }, () => {
      if lights_in_the_dark(tab) != "a lone white light" { return false }
      if not situation(tab).contains("port beam") { return false }
      nights.add(all_but_the_lights(tab))
      tab.click("Give way")
      answer(tab, "Sailboat", 0)
      revealed(tab).vessel == vessel
    })
  }

  expect nights.size == 1
}
