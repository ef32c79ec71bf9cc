import test_tabs { BoundingBox, BrowserTab, css, open_tab }
import ../helpers {
  answer, expect_model, lights_in_the_dark, open_at_the_helm, situation, reload_after_missing,
  revealed,
}
import ../rules/fleet { Vessel }
import ../rules/helpers as rule_helpers { textbook_lights }
import ../rules/sighting { Reading }

with test_tabs

// All of the page but the lamps: its words, and how many elements it has.
fn all_but_the_lights(tab: BrowserTab) -> (Text, Int) {
  words = tab.screen().replace("(In the dark: {lights_in_the_dark(tab)})", "")
  (words, tab.count(css("body *:not(.sea .lamp, .sea .lamp *)")))
}

// The color and the place of each lamp, from the highest down.
fn lamps_drawn(tab: BrowserTab) -> List<Text> {
  List.filled_by(Size(tab.count(css(".sea .lamp"))), i => {
    lamp = ".sea :nth-child({i + 1} of .lamp)"
    color = ["white", "red", "green"].filter(it => tab.count(css("{lamp}.lamp-{it}")) == 1)
    "{color.join(" and ")} {tab.attribute(css(lamp), "transform") else "nowhere"}"
  })
}

fn lamps_expected(truth: Reading) -> List<Text> {
  truth.dots().map(dot => "{dot.color.name} translate({F64(dot.right) / 1000.0} {-dot.height})")
}

test "from every side, the night shows nothing of a vessel but her lights, and dawn her hull" {
  set_time_limit(240s)
  vessel = Vessel.all[each(0..Vessel.all.size)]
  tab = open_tab("/")
  opening = all_but_the_lights(tab)
  var unmet: List<Reading> = [0, 90, 180, 270].map(heading => Reading { vessel, heading })
  for _ in 0..60 {
    reload_after_missing(tab, unmet.first() else break)
    expect all_but_the_lights(tab) == opening
    (lights, lamps) = (lights_in_the_dark(tab), lamps_drawn(tab))
    answer(tab, "Sailboat", 0)
    truth = revealed(tab)
    expect lights == textbook_lights(truth) and lamps == lamps_expected(truth)
    expect lamps_drawn(tab) == lamps
    expect_model(tab, ".sea .hull", truth)
    unmet.retain(it => it.vessel != truth.vessel or textbook_lights(it) != lights)
  }

  expect unmet == []
}

test "on a small phone, the tallest and the widest lights are in the window, and nothing covers them" {
  set_time_limit(120s)
  wanted =
    each(Reading { vessel: :schooner, heading: 0 }, Reading { vessel: :anchored_ship, heading: 90 })
  tab = open_tab("/")
  tab.resize(340, 640)
  for _ in 0..30 {
    reload_after_missing(tab, wanted)
    if lights_in_the_dark(tab) == textbook_lights(wanted) { break }
  }

  expect lights_in_the_dark(tab) == textbook_lights(wanted)
  (sea, top) = (tab.bounding_box(css(".sea")), tab.bounding_box(css(".window-top")))
  for bulb in tab.bounding_boxes(css(".sea .bulb")) {
    expect sea.x < bulb.x and bulb.x + bulb.width < sea.x + sea.width
    expect top.y + top.height < bulb.y
      and bulb.y + bulb.height < tab.bounding_box(css(".caption")).y
  }
}

// Otherwise a student could learn to tell them apart by something that isn't there at sea.
test "a lone white light looks just the same, whichever vessel it's on" {
  set_time_limit(120s)
  tab = open_tab("/")
  var unmet: List<Vessel> = [:sailboat, :motorboat, :ship, :anchored_boat]
  var pictures = List<List<BoundingBox>>()
  for _ in 0..60 {
    reload_after_missing(tab, Reading { vessel: unmet.first() else break, heading: 45 })
    if lights_in_the_dark(tab) != "a lone white light" { continue }
    pictures.push(tab.bounding_boxes(css(".sea .lamp *")))
    answer(tab, "Sailboat", 0)
    met = revealed(tab).vessel
    unmet.retain(it => it != met)
  }

  expect unmet == []
  for picture in pictures {
    for i, box in picture {
      first = pictures[0][i]
      expect box.x.is_near(first.x, 0.1) and box.y.is_near(first.y, 0.1)
      expect box.width.is_near(first.width, 0.1)
    }
  }
}

test "with the same wind, the night is the same for a motorboat's stern as for an anchored boat" {
  set_time_limit(120s)
  tab = open_at_the_helm("Under sail")
  var unmet: List<Vessel> = [:motorboat, :anchored_boat]
  var nights = Set<(Text, Int)>()
  for _ in 0..100 {
    reload_after_missing(tab, Reading { vessel: unmet.first() else break, heading: 20 })
    if lights_in_the_dark(tab) != "a lone white light" { continue }
    if not situation(tab).contains("port beam") { continue }
    nights.add(all_but_the_lights(tab))
    tab.click("Give way")
    answer(tab, "Sailboat", 0)
    met = revealed(tab).vessel
    unmet.retain(it => it != met)
  }

  expect unmet == [] and nights.size == 1
}
