import test_tabs { BrowserTab, css, open_tab }
import ../helpers {
  answer, go_on, heading_shown, mode_shown, model, open_at_the_helm, open_meeting, situation,
  verdict,
}
import ../rules/fleet { Vessel }

with test_tabs

fn chosen(tab: BrowserTab) -> List<Action> { Action.all.filter(it => tab.is_checked(it.label)) }

test "the drill starts on lights only, and remembers another choice" {
  tab = open_tab("/")
  expect mode_shown(tab) == ["Lights only"] and not tab.is_visible("Give way")
  for mode in ["Under power", "Under sail", "Lights only"] {
    tab.click(mode)
    tab.reload()
    expect mode_shown(tab) == [mode] and tab.is_visible("Give way") == (mode != "Lights only")
  }

  expect tab.stored_keys(:local) == ["boat-lights.mode"]
}

test "dawn waits for an action, and the next night starts with none" {
  tab = open_at_the_helm(each("Under power", "Under sail"))
  tab.click("Ship")
  expect tab.is_disabled("Choose an action first")
  tab.press_in(model, "enter")
  tab.press_in("Ship", "enter")
  expect verdict(tab) == ""
  tab.click("Stand on")
  answer(tab, "Ship", 130)
  expect verdict(tab) == "Well read"
  go_on(tab)
  expect chosen(tab) == []
}

test "G, S and B choose an action, and Enter then brings the dawn" {
  tab = open_at_the_helm("Under power")
  tab.click("Ship")
  for (key, action) in [("g", Action.give_way), ("s", Action.stand_on), ("b", Action.both_turn)] {
    tab.press(key)
    expect chosen(tab) == [action]
  }

  tab.press("enter")
  expect verdict(tab) == "Not on that heading"
}

test "G, S and B do nothing on lights only, or on another screen" {
  tab = open_tab("/")
  tab.press("g")
  tab.click("Under sail")
  tab.click("Study the fleet")
  tab.press("s")
  tab.click("Drill")
  expect chosen(tab) == []
}

fn mark(tab: BrowserTab) -> List<Text> { tab.texts(css("#action-mark :is(h2, p)")) }

test "dawn marks the action, and gives the right one with its Rule and reason" {
  set_time_limit(240s)
  (mode, vessel, heading, saying, right, reason) = each(
    (
      "Under power",
      Vessel.motorboat,
      120,
      "port bow",
      "Stand on",
      "port side, so she keeps clear (Rule 15).",
    ),
    (
      "Under power",
      Vessel.motorboat,
      240,
      "starboard bow",
      "Give way",
      "you keep clear (Rule 15).",
    ),
    ("Under power", Vessel.sailboat, 120, "port bow", "Give way", "gives way to sail (Rule 18)."),
    ("Under power", Vessel.ship, 180, "ahead", "Both turn to starboard", "starboard (Rule 14)."),
    ("Under power", Vessel.trawler, 180, "astern", "Stand on", "her to keep clear (Rule 13)."),
    ("Under power", Vessel.trawler, 20, "ahead", "Give way", "and must keep clear (Rule 13)."),
    ("Under power", Vessel.anchored_ship, 90, "ahead", "Give way", "at anchor (Rule 30)."),
    ("Under sail", Vessel.ship, 240, "starboard beam", "Stand on", "gives way to sail (Rule 18)."),
    ("Under sail", Vessel.trawler, 240, "starboard beam", "Give way", "her way (Rule 18)."),
    ("Under sail", Vessel.motorboat, 20, "ahead", "Give way", "(Rule 13), or she's at anchor."),
    (
      "Under sail",
      Vessel.sailboat,
      90,
      "port beam",
      "Give way",
      "can't tell her tack from her lights, so you keep clear (Rule 12).",
    ),
    ("Under sail", Vessel.sailboat, 270, "starboard beam", "Stand on", "she keeps clear (Rule 12)"),
    (
      "Under sail",
      Vessel.sailboat,
      180,
      "ahead, and the wind is on your port",
      "Give way",
      "she has it to starboard, so you keep clear (Rule 12).",
    ),
  )
  tab = open_meeting(mode, vessel, heading, saying: saying)
  tab.click("Give way")
  answer(tab, vessel.label, heading)
  [headline, met, ruling] = mark(tab) else panic("no mark")
  expect met.contains(saying) and ruling.contains(reason)
  if right == "Give way" {
    expect headline == "Right action"
      and ruling.starts_with("You chose “Give way”, which is right.")
  } else {
    expect headline == "Wrong action"
    expect ruling.starts_with("You chose “Give way”. The right action is “{right}”.")
  }

  expect tab.count(css("#verdict .right, .bells .right")) == 2
}

test "changing boats at dawn changes no mark" {
  tab = open_at_the_helm(each("Lights only", "Under power", "Under sail"))
  tab.press("g")
  answer(tab, "Ship", 130)
  marked = mark(tab)
  expect marked.is_empty() == (mode_shown(tab) == ["Lights only"])
  for mode in Mode.all {
    tab.click(mode.label)
    expect mark(tab) == marked and verdict(tab) == "Well read"
  }
}

test "an action isn't marked if she goes back to lights only before dawn" {
  tab = open_at_the_helm("Under power")
  for control in ["Give way", "Lights only"] { tab.click(control) }
  answer(tab, "Ship", 130)
  expect mark(tab) == [] and verdict(tab) == "Well read"
}

test "changing boats in one tab changes it in another at night, whose half-made answer stays" {
  (tab, other) = (open_at_the_helm("Under sail"), open_tab("/"))
  for control in ["Trawler", "Turn to starboard", "Stand on"] { tab.click(control) }
  other.click("Under power")
  expect situation(tab).starts_with("You're under power")
  expect tab.is_checked("Trawler") and tab.is_checked("Stand on")
  expect heading_shown(tab) == "005°"
}
