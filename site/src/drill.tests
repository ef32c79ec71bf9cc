import test_tabs { BrowserTab, css, open_tab }
import ./helpers {
  answer, answer_rightly, clear_logbook, expect_model, figures, go_on, go_to_next_night,
  heading_shown, lights_in_the_dark, meetings_listed, open_at_the_helm, open_meeting, revealed,
  right_action, situation, turn_to, verdict, wrong_action,
}
import ./rules/attempts { Attempt }
import ./rules/helpers as rule_helpers {
  every_reading, fits_textbook, may_show, plain_troubles, textbook_lights,
}
import ./words

with test_tabs

// The first question is a ship on a heading of 130°.
test "the night shows only the dots, and dawn reveals the hull" {
  tab = open_tab("/")
  expect lights_in_the_dark(tab) == "white over white over green"
  expect tab.count(css(".sea .lamp-white")) == 2 and tab.count(css(".sea .lamp-green")) == 1
  expect tab.count(css(".sea *:not(.world, .lamp, .lamp *)")) == 0
  answer(tab, "Ship", 130)
  expect verdict(tab) == "Well read"
  expect tab.count(css(".sea .hull polygon")) > 20
}

test "the model keeps its lamps dark, and needs a type before dawn can come" {
  tab = open_tab("/")
  expect tab.is_disabled("Name a type first")
  tab.click("Ship")
  expect tab.is_enabled("Bring the dawn")
  expect tab.count(css(".model-lamp, .arc")) == 0
}

test "a heading is accepted up to each edge of the arc, and no further" {
  for (heading, expected) in [
    (65, "Not on that heading"),
    (70, "Well read"),
    (175, "Well read"),
    (180, "Not on that heading"),
  ] {
    tab = open_tab("/", browser: "for {heading}")
    answer(tab, "Ship", heading)
    expect verdict(tab) == expected
  }
}

test "a double click neither answers twice nor skips the dawn" {
  tab = open_tab("/")
  tab.click("Trawler")
  tab.click("Bring the dawn")
  tab.click("Next sighting")
  expect verdict(tab) == "Not that type"
  expect tab.count(css(".bells .wrong")) == 1 and tab.count(css(".bells .right")) == 0
}

test "the next question starts in the dark, with other lights and a blank answer" {
  tab = open_tab("/")
  answer(tab, "Trawler", 90)
  go_on(tab)
  expect tab.is_visible("Sighting 2 of 8")
  expect lights_in_the_dark(tab) != "white over white over green"
  expect not tab.is_checked("Trawler") and heading_shown(tab) == "000°"
}

test "a half-made answer survives a look at the fleet" {
  tab = open_tab("/")
  tab.click("Ship")
  turn_to(tab, 100)
  tab.click("Study the fleet")
  tab.click("Trawler")
  tab.click("Drill")
  expect tab.is_checked("Ship") and heading_shown(tab) == "100°"
}

fn places_of_lamps(tab: BrowserTab) -> List<Text> {
  [1, 2, 3].map(n => tab.attribute(css(".sea :nth-child({n} of .lamp)"), "transform") else "")
}

// The sine of 130° is 0.766, and its cosine is -0.643.
test "the dots are drawn where the lamps are, and stay on them at dawn" {
  tab = open_tab("/")
  places: List<Text> = ["translate(-61.28 -108)", "translate(78.132 -76)", "translate(-71.473 -58)"]
  expect places_of_lamps(tab) == places
  answer(tab, "Sailboat", 270)
  expect places_of_lamps(tab) == places
}

test "at night the dots are in the middle of the window, so their height is no clue" {
  tab = open_tab("/")
  (sea, lamps) = (tab.bounding_box(css(".sea")), tab.bounding_box(css(".world")))
  expect (lamps.x + lamps.width / 2.0).is_near(sea.x + sea.width / 2.0, 1.0)
  expect (lamps.y + lamps.height / 2.0).is_near(sea.y + sea.height / 2.0, 1.0)
}

test "later questions cluster on a miss and its lookalike, and say why" {
  set_time_limit(120s)
  tab = open_tab("/")
  var related = 0, reasons = Set<Text>()
  for round in 0..16 {
    lights = lights_in_the_dark(tab)
    is_ship = lights == "white over white over green"
    if round > 0 and (is_ship or lights == "green over white over green") { related += 1 }

    // She takes every such ship for a trawler.
    if is_ship { answer(tab, "Trawler", 90) } else { answer_rightly(tab) }
    for reason in tab.texts(css(".why")) { reasons.add("{lights}: {reason}") }
    go_to_next_night(tab)
  }

  // By chance alone, about one of the fifteen would be.
  expect related >= 6
  expect reasons.size == 2
  expect reasons.has("white over white over green: This came back because you misread its pattern.")
  expect reasons.has(
    "green over white over green: This came up because you took other lights for it."
  )
}

// She gets one heading in five wrong, and one type. Otherwise she gives some reading that fits,
// which is seldom the real one.
fn student_answer(lights: Str, round: Size) -> Reading {
  fitting = every_reading().filter(it => may_show(it, lights))
  good = fitting[round * 37 % fitting.size]
  match round % 5 {
    0 => Reading { ..good, heading: compass.turned(good.heading, 27) }
    2 => Reading { ..good, vessel: Vessel.all[(Int(good.vessel) + 3) % 8] }
    else => good
  }
}

fn textbook_headline(it: Attempt) -> Str {
  if fits_textbook(it) {
    return if it.answer.vessel == it.truth.vessel { "Well read" } else { "That fits too" }
  }

  lights = textbook_lights(it.truth)
  could_fit =
    every_reading().any(other => other.vessel == it.answer.vessel and may_show(other, lights))
  if could_fit { "Not on that heading" } else { "Not that type" }
}

// Whether the reason that's given for a question is true of this earlier miss.
fn explains(why: Str, asked: Reading, miss: Attempt) -> Bool {
  match why {
    "This came back because you misread its pattern." =>
      textbook_lights(asked) == textbook_lights(miss.truth)
    "This came up because you took other lights for it." =>
      textbook_lights(asked) == textbook_lights(miss.answer)
    "This came up because you misjudged its angle." => {
      is_near = compass.degrees_apart(asked.heading, miss.truth.heading) <= 20
      is_near and miss.answer.heading != miss.truth.heading
    }
    else => false
  }
}

fn expect_recap(tab: BrowserTab, attempts: [Attempt]) {
  expect tab.is_visible("Eight bells: {attempts.count(fits_textbook)} of 8 read right")
  for i, it in attempts {
    card = ".report li:nth-child({i + 1})"
    expect tab.texts(css("{card} b"))
      == ["{it.truth.vessel.label} on {it.truth.heading.zero_pad(3)}°"]
    expect tab.count(css("{card} .right")) == if fits_textbook(it) { 1 } else { 0 }
    expect tab.texts(css("{card} p"))[0] == match textbook_headline(it) {
      "Well read" => "Well read"
      "That fits too" => "You said {words.a_vessel(it.answer.vessel)}, which fits too"
      else => "You said {words.vessel_on_heading(it.answer)}"
    }

    expect tab.attribute(css("{card} .sea"), "aria-label")
      == "{it.truth.vessel.label} at dawn, showing {textbook_lights(it.truth)}"
    expect_model(tab, "{card} .hull", it.truth)
  }
}

test "all through an evening, the page agrees with the textbook and a plain list of her answers" {
  set_time_limit(240s)
  tab = open_tab("/")
  var attempts = List<Attempt>(), reasons = Set<Text>(), ages = List<Int>()
  for round in 0..64 {
    lights = lights_in_the_dark(tab)
    if attempts.last() is some(last) { expect lights != textbook_lights(last.truth) }
    given = student_answer(lights, round)
    answer(tab, given.vessel.label, given.heading)
    it = Attempt { truth: revealed(tab), answer: given }
    expect verdict(tab) == textbook_headline(it)
    expect tab.count(css("#verdict .right")) == if fits_textbook(it) { 1 } else { 0 }
    expect tab.texts(css(".caption"))
      == ["{it.truth.vessel.label}, {words.pointing(it.truth.heading)}"]
    expect tab.texts(css(".reminder")) == [words.lesson(it)]
    for why in tab.texts(css(".why")) {
      newest = plain_troubles(attempts).reversed()
      age = newest.find_where(trouble => explains(why, it.truth, trouble.miss))
      ages.push(age else panic("no open miss explains this review"))
      reasons.add(why)
    }

    attempts.push(it)
    go_on(tab)
    if attempts.size % 8 == 0 {
      expect_recap(tab, attempts[attempts.size - 8..])
      go_on(tab)
    }
  }

  expect reasons.size == 3 and 28 <= ages.size <= 52
  expect ages.all(age => age < 5) and Set.of(ages).size >= 3
  expect Set.of(attempts.map(it => it.truth.vessel)).size == 8
  expect Set.of(attempts.map(it => textbook_headline(it))).size == 4
  tab.click("Logbook")
  open = plain_troubles(attempts).reversed()
  percent = attempts.count(fits_textbook) * 100 / 64
  expect tab.texts(css(".stats dd")) == ["64", "{percent}%", "{open.size}"]
  expect tab.texts(css(".mix-up b")) == open.map(it => words.label_and_heading(it.miss.truth))
  expect tab.texts(css(".owed")).map(it => it.contains("1 more")) == open.map(it => it.owed == 1)
}

test "a student who misses nothing is shown vessels from all round, and never a review" {
  set_time_limit(120s)
  tab = open_tab("/")
  var headings = Set<Int>()
  for round in 1..=40 {
    answer_rightly(tab)
    expect tab.count(css("#verdict .right")) == 1 and tab.count(css(".why")) == 0
    headings.add(revealed(tab).heading)
    go_on(tab)
    if round % 8 == 0 {
      expect tab.is_visible("A clean watch. Nothing got past you.")
      go_on(tab)
    }
  }

  expect headings.size >= 15 and headings.has(180)
  for quarter in 0..4 { expect headings.any(it => it / 90 == quarter and it != 180) }
}

test "clearing the logbook starts a new watch, with a blank answer" {
  tab = open_tab("/")
  answer(tab, "Trawler", 90)
  clear_logbook(tab)
  tab.click("Go on watch")
  expect tab.is_visible("Sighting 1 of 8") and tab.count(css(".bells .wrong")) == 0
  expect tab.is_disabled("Name a type first") and heading_shown(tab) == "000°"
}

test "a reload at dawn doesn't ask the lights that were just revealed" {
  set_time_limit(120s)
  tab = open_tab("/")
  for _ in 0..12 {
    lights = lights_in_the_dark(tab)
    answer(tab, if lights.starts_with("green over") { "Sailboat" } else { "Trawler" }, 0)
    tab.reload()
    expect lights_in_the_dark(tab) != lights
  }
}

test "a motorboat is a lawful reading of two masthead lights, and no miss" {
  tab = open_tab("/")
  answer(tab, "Motorboat", 120)
  expect verdict(tab) == "That fits too" and tab.count(css(".bells .right")) == 1
  tab.click("Logbook")
  expect figures(tab) == ["1", "100%", "0"]
}

const meeting_again = "This meeting came back because you took the wrong action in it."

fn steer_and_answer_rightly(tab: BrowserTab) {
  if situation(tab) != "" { tab.click(right_action(tab).label) }
  answer_rightly(tab)
}

test "a meeting waits for its own boat, and then comes back until she has got it right twice" {
  set_time_limit(120s)
  other_mode = each("Lights only", "Under power")
  tab = open_meeting("Under sail", :sailboat, 90)
  tab.click("Stand on")
  answer_rightly(tab)
  tab.click(other_mode)
  for _ in 0..8 {
    go_to_next_night(tab)
    steer_and_answer_rightly(tab)
    expect tab.count(css(".why")) == 0
  }

  var repeats = 0
  for _ in 0..24 {
    tab.click("Under sail")
    go_to_next_night(tab)
    is_repeat = lights_in_the_dark(tab) == "a lone green light"
    if is_repeat { repeats += 1 }

    // She answers the first in another boat, so it's no review, and takes nothing off.
    if is_repeat and repeats == 1 { tab.click(other_mode) }
    steer_and_answer_rightly(tab)
    if not (is_repeat and repeats is 2 | 3) { expect tab.count(css(".why")) == 0 }
    tab.click("Logbook")
    expect tab.texts(css(".meetings .owed")).join("") == match repeats {
      0 | 1 => "Take the right action 2 more times"
      2 => "Take the right action 1 more time"
      else => ""
    }

    tab.click("Drill")
  }

  expect repeats >= 3
}

test "all through an evening at the helm, the marks and the reviews agree with a plain list" {
  set_time_limit(240s)
  tab = open_at_the_helm(each("Under power", "Under sail"))
  var open = List<(Text, Int)>(), reviews = 0, last_lights = ""
  for round in 0..48 {
    lights = lights_in_the_dark(tab)
    met = "{situation(tab).replace(" There's risk of collision.", "")} You saw {lights}"
    expect lights != last_lights
    last_lights = lights
    is_wrong = round % 3 == 0
    tab.click(if is_wrong { wrong_action(tab).label } else { right_action(tab).label })
    answer_rightly(tab)
    expect tab.is_visible(if is_wrong { "Wrong action" } else { "Right action" })
    for why in tab.texts(css(".why")) {
      expect why == meeting_again and open[..min(open.size, 5)].any(it => it.0 == met)
      reviews += 1
    }

    for edit it in open {
      if it.0 == met {
        it.1 = if is_wrong { 0 } else { it.1 - 1 }
      }
    }

    open.retain(it => it.1 > 0)
    if is_wrong { open.insert(0, (met, 2)) }
    go_to_next_night(tab)
  }

  expect 20 <= reviews <= 38
  tab.click("Logbook")
  expect figures(tab) == ["48", "100%", "0", "32 of 48"]
  listed = meetings_listed(tab)
  expect listed.size == 4 * open.size
  for i, it in open {
    expect "{listed[4 * i]} {listed[4 * i + 1]}" == it.0
      and listed[4 * i + 3].contains("{it.1} more")
  }
}
