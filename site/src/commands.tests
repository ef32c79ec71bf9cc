import test_tabs { css, open_tab, role, wait }
import ./helpers { answer, heading_shown, open_study, verdict }

with test_tabs

// README.md walks a newcomer through this first sighting.
test "a sighting can be answered from the keyboard alone" {
  tab = open_tab("/")
  tab.press("4")
  tab.press("shift+right")
  tab.press("shift+right")
  expect tab.is_checked("Ship") and heading_shown(tab) == "090°"
  tab.press("enter")
  wait(1s)
  expect verdict(tab) == "Well read"
  expect tab.texts(css("#verdict p"))
    == ["She was a ship on 130°. You said a ship on 090°, which shows the same pattern."]
  tab.press("enter")
  tab.press("8")
  expect tab.is_visible("Sighting 2 of 8") and tab.is_checked("Anchored ship")
}

test "Enter does nothing before a type is named, and a number does nothing after dawn" {
  tab = open_tab("/")
  tab.press_in(css("#turntable"), "enter")
  expect verdict(tab) == ""
  answer(tab, "Trawler", 90)
  tab.press("4")
  expect verdict(tab) == "Not that type"
}

test "a number chooses a vessel to study, and leaves the drill alone" {
  tab = open_study()
  tab.press("6")
  expect tab.is_visible("You see white over red over green.")
  tab.click("Drill")
  expect tab.is_disabled("Name a type first")
}

test "the help shows a motorboat from four sides, and keeps the keys to itself" {
  tab = open_tab("/")
  tab.press("?")
  expect tab.texts(css("dialog figcaption")) == [
    "Going left white over red",
    "Coming at you white over green beside red",
    "Going right white over green",
    "Going away a lone white light",
  ]
  tab.press("4")
  tab.press("escape")
  expect tab.count(role(:dialog)) == 0 and not tab.is_checked("Ship")
}

test "letters beside the lamps are remembered" {
  tab = open_tab("/")
  expect tab.count(css(".letter")) == 0
  tab.click(role(:button, "How it works"))
  tab.click("Put a letter beside each lamp")
  tab.reload()
  expect tab.texts(css(".sea .letter")) == ["W", "W", "G"]
  answer(tab, "Ship", 270)
  expect tab.texts(css(".swatch .letter")) == ["W", "W", "G", "W", "W", "R"]
}

test "the help teaches the six lines in their order, and says what's left out" {
  tab = open_tab("/")
  tab.press("?")
  expect tab.texts(css("dialog ol li")).map(line => "{line.cut(':').0}") == [
    "She's astern, overtaking",
    "No sidelight shows",
    "She's trawling",
    "Power meets sail",
    "Both under power",
    "Both under sail",
  ]
  expect tab.has_text(css("dialog"), "Narrow channels and traffic lanes are left out.")
  expect tab.count(css("dialog .shortcuts dt")) == 13
}

test "the help tells of the hint and its key" {
  tab = open_tab("/")
  tab.press("?")
  expect tab.has_text(css("dialog"), "“Hint”, or the key H, crosses out four types")
}
