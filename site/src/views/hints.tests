// The Hint button, its key and the tiles that it crosses out.
import test_tabs { BrowserTab, css, open_tab, role }
import ../helpers {
  answer, answer_rightly, clear_logbook, figures, go_on, go_to_next_night, heading_shown, hint,
  lights_in_the_dark, model, open_at_the_helm, open_meeting, reload_until_showing, storage_key,
  turn_to, verdict,
}
import ../rules/fleet { Vessel }
import ../rules/sighting { Reading }

with test_tabs

fn tile(vessel: Vessel) -> Text { ".tiles label:nth-child({Int(vessel) + 1})" }
fn key_of(vessel: Vessel) -> Text { "{Int(vessel) + 1}" }

// Each of these also has to be disabled, and to say so to a screen reader.
fn crossed_out(tab: BrowserTab) -> List<Vessel> {
  struck = Vessel.all.filter(it => tab.count(css("{tile(it)}.crossed-out")) == 1)
  for vessel in Vessel.all {
    expect tab.is_disabled(css("{tile(vessel)} input")) == struck.has(vessel)
    expect tab.texts(css(tile(vessel)))
      == [if struck.has(vessel) { "{vessel.label} (crossed out)" } else { "{vessel.label}" }]
  }

  struck
}

test "a hint crosses out four other types, and a sighting takes only one" {
  tab = open_meeting("Lights only", :trawler, 120)
  expect tab.is_enabled("Hint (2 left)") and crossed_out(tab) == []
  tab.click(hint)
  struck = crossed_out(tab)
  expect struck.size == 4 and not struck.has(:trawler) and tab.is_disabled("Hint (1 left)")
  expect tab.has_text(role(:status), "Crossed out: {struck.map(it => it.label).join(", ")}.")
  expect tab.count(css(".tiles :enabled:focus")) == 1
  before = tab.screen()
  tab.press("h")
  expect tab.screen() == before and not tab.is_focused(model)
}

test "a crossed-out tile stays in its place, and neither the pointer nor its number chooses it" {
  set_time_limit(120s)
  tab = open_meeting("Lights only", :pilot_boat, 240)
  tab.resize(1366, 680)
  places = tab.bounding_boxes(css(".tiles label"))
  tab.press("h")
  expect crossed_out(tab).size == 4 and tab.bounding_boxes(css(".tiles label")) == places
  for vessel in crossed_out(tab) {
    tab.point_at(css(tile(vessel)), 30.0, 30.0)
    tab.pointer_down()
    tab.pointer_up()
    tab.press(key_of(vessel))
    expect tab.count(css(".tiles :checked")) == 0 and tab.is_disabled("Name a type first")
  }

  answer(tab, "Pilot boat", 240)
  expect verdict(tab) == "Well read"
  tab.click("Logbook")
  expect figures(tab) == ["1", "100%", "0"]
}

test "a hint takes away her type only if it crosses that out, and leaves her heading and action" {
  set_time_limit(120s)
  tab = open_at_the_helm("Under power")
  var outcomes = Set<Bool>()
  for _ in 0..60 {
    if outcomes.size == 2 { break }
    reload_until_showing(tab, Reading { vessel: :motorboat, heading: 120 })
    tab.click("Trawler")
    turn_to(tab, 100)
    tab.click("Stand on")
    tab.click(hint)
    is_taken_away = crossed_out(tab).has(:trawler)
    outcomes.add(is_taken_away)
    if is_taken_away {
      expect tab.count(css(".tiles :checked")) == 0 and tab.is_disabled("Name a type first")
      tab.press("enter")
      tab.press_in(model, "enter")
      expect verdict(tab) == ""
    } else {
      expect tab.is_checked("Trawler") and tab.is_focused("Trawler")
    }

    expect heading_shown(tab) == "100°" and tab.is_checked("Stand on")
    tab.click("Motorboat")
    tab.click("Bring the dawn")
    expect verdict(tab) == "Well read" and tab.is_visible("Right action")
  }

  expect outcomes.size == 2
}

test "a hint saves nothing, and an answer after one is logged and reviewed as any other" {
  set_time_limit(120s)
  tab = open_meeting("Lights only", :trawler, 180)
  (lights, stored) = (lights_in_the_dark(tab), tab.stored(:local, storage_key))
  tab.click(hint)
  expect tab.stored(:local, storage_key) == stored
  struck = crossed_out(tab)
  others = Vessel.all.filter(it => it != :trawler and not struck.has(it))
  expect others.size == 3
  answer(tab, others[each(0..3)].label, 180)
  expect verdict(tab) == "Not that type"
  tab.click("Logbook")
  expect tab.texts(css(".owed")) == ["Read it right 2 more times"]
  tab.click("Drill")
  for _ in 0..40 {
    go_to_next_night(tab)
    if lights_in_the_dark(tab) == lights { break }
    answer_rightly(tab)
  }

  tab.click(hint)
  answer(tab, "Trawler", 180)
  tab.click("Logbook")
  expect tab.texts(css(".owed")) == ["Read it right 1 more time"]
}

test "the same tiles stay crossed out until dawn, in any boat, and the fleet keeps all eight" {
  tab = open_meeting("Lights only", :pilot_boat, 20)
  tab.click(hint)
  struck = crossed_out(tab)
  tab.click("Under sail")
  expect struck.size == 4 and crossed_out(tab) == struck
  tab.click("Study the fleet")
  tab.press("h")
  expect crossed_out(tab) == [] and tab.count(hint) == 0
  for vessel in Vessel.all {
    tab.press(key_of(vessel))
    expect tab.is_checked(vessel.label)
  }

  tab.click("Drill")
  expect crossed_out(tab) == struck
  tab.click("Give way")
  answer(tab, "Pilot boat", 20)
  go_on(tab)
  expect crossed_out(tab) == [] and tab.is_enabled("Hint (1 left)")
}

test "H does nothing on another screen, in the help or at dawn" {
  tab = open_tab("/")
  for screen in ["Study the fleet", "Logbook"] {
    tab.click(screen)
    tab.press("h")
  }

  tab.click("Drill")
  for key in ["?", "h", "escape"] { tab.press(key) }
  answer(tab, "Ship", 130)
  tab.press("h")
  go_on(tab)
  expect tab.is_enabled("Hint (2 left)") and crossed_out(tab) == []
}

test "a reload, or clearing the logbook, starts a watch with two hints and all eight tiles" {
  tab = open_tab("/")
  tab.press("h")
  answer_rightly(tab)
  go_on(tab)
  tab.press("h")
  expect tab.is_disabled("Hint (0 left)")
  if each(false, true) {
    tab.reload()
  } else {
    clear_logbook(tab)
    tab.click("Go on watch")
  }

  expect tab.is_enabled("Hint (2 left)") and crossed_out(tab) == []
}

test "the page's hints differ, and never cross out the trawler that's out there" {
  set_time_limit(240s)
  tab = open_tab("/")
  var taken = List<List<Vessel>>()
  for _ in 0..20 {
    reload_until_showing(tab, Reading { vessel: :trawler, heading: 240 })
    tab.press("h")
    taken.push(crossed_out(tab))
  }

  for vessel in Vessel.all {
    times = taken.count(it => it.has(vessel))
    expect if vessel == :trawler { times == 0 } else { 0 < times < taken.size }
  }
}

test "a hint leaves every type that fits a lone white light, whichever is out there" {
  set_time_limit(120s)
  tab = open_meeting("Lights only", each(Vessel.sailboat, Vessel.anchored_boat), 20)
  tab.click("Schooner")
  tab.click(hint)
  expect crossed_out(tab) == [:trawler, :pilot_boat, :anchored_ship]
  tab.click("Bring the dawn")
  expect verdict(tab) == "That fits too"
}
