import test_tabs { BrowserTab, css, open_tab }
import ../helpers { answer, go_on, model, open_at_the_helm, verdict }

with test_tabs

fn mode_shown(tab: BrowserTab) -> List<Text> { tab.texts(css(".segmented [aria-pressed=true]")) }
fn chosen(tab: BrowserTab) -> List<Action> { Action.all.filter(it => tab.is_checked(it.label)) }

test "the drill starts on lights only, and remembers another choice" {
  tab = open_tab("/")
  expect mode_shown(tab) == ["Lights only"] and not tab.is_visible("Give way")
  for mode in ["Under power", "Under sail", "Lights only"] {
    tab.click(mode)
    tab.reload()
    expect mode_shown(tab) == [mode] and tab.is_visible("Give way") == (mode != "Lights only")
  }

  expect tab.stored_keys(:local) == ["boat-lights.mode"]
}

test "dawn waits for an action, and the next night starts with none" {
  tab = open_at_the_helm(each("Under power", "Under sail"))
  tab.click("Ship")
  expect tab.is_disabled("Choose an action first")
  tab.press_in(model, "enter")
  tab.press_in("Ship", "enter")
  expect verdict(tab) == ""
  tab.click("Stand on")
  answer(tab, "Ship", 130)
  expect verdict(tab) == "Well read"
  go_on(tab)
  expect chosen(tab) == []
}

test "G, S and B choose an action, and Enter then brings the dawn" {
  tab = open_at_the_helm("Under power")
  tab.click("Ship")
  for (key, action) in [("g", Action.give_way), ("s", Action.stand_on), ("b", Action.both_turn)] {
    tab.press(key)
    expect chosen(tab) == [action]
  }

  tab.press("enter")
  expect verdict(tab) == "Not on that heading"
}

test "those keys do nothing on lights only, or on another screen" {
  tab = open_tab("/")
  tab.press("g")
  tab.click("Under sail")
  tab.click("Study the fleet")
  tab.press("s")
  tab.click("Drill")
  expect chosen(tab) == []
}
