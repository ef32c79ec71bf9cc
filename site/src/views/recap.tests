import test_tabs { BrowserTab, css, open_tab }
import ../helpers { answer, answer_rightly, go_on, hint, right_action, situation, wrong_action }

with test_tabs

test "a watch of eight ends with its score, and the next starts from nothing" {
  tab = open_tab("/")
  answer(tab, "Pilot boat", 45)
  for _ in 0..7 {
    go_on(tab)
    answer_rightly(tab)
  }

  expect tab.count(css(".bells .right")) == 7 and tab.is_visible("End the watch")
  go_on(tab)
  expect tab.is_visible("Eight bells: 7 of 8 read right")
  expect tab.is_visible(
    "A pattern that you missed keeps coming back until you've read it right twice."
  )
  expect tab.count(css(".report li")) == 8
  expect tab.texts(css(".report li b"))[0] == "Ship on 130°"
  expect tab.texts(css(".report .wrong")) == ["You said a pilot boat on 045°"]
  go_on(tab)
  expect tab.is_visible("Sighting 1 of 8") and tab.count(css(".bells :is(.right, .wrong)")) == 0
}

test "a watch counts its actions out of those that were asked, and shows the wrong one" {
  tab = open_tab("/")
  var expected = List<Text>()
  for bell in 1..=8 {
    if bell == 4 { tab.click("Under power") }
    if bell == 6 {
      (right, wrong) = (right_action(tab).label, wrong_action(tab).label)
      expected = [
        situation(tab).replace(" There's risk of collision.", ""),
        "You chose “{wrong}”. The right action is “{right}”.",
      ]
      tab.click(wrong)
    } else if bell >= 4 {
      tab.click(right_action(tab).label)
    }

    answer_rightly(tab)
    expect tab.count(css(".bells .right")) == bell
    go_on(tab)
  }

  expect tab.texts(css("#score > *")) == [
    "Eight bells: 8 of 8 read right",
    "4 of 5 actions right",
    "A meeting that you got wrong keeps coming back until you've got it right twice.",
  ]
  expect tab.texts(css("li:nth-child(6) .wrong-action")) == expected
  expect tab.count(css(".wrong-action")) == 2
}

// Reads all eight right, and gives the lines at the watch's end.
fn stand_watch(tab: BrowserTab, hinted_bells: [Int]) -> List<Text> {
  for bell in 1..=8 {
    left = 2 - hinted_bells.count(it => it < bell)
    expect tab.texts(hint) == ["Hint ({left} left)"] and tab.is_disabled(hint) == (left == 0)
    if hinted_bells.has(bell) or left == 0 { tab.press("h") }
    expect (tab.count(css(".crossed-out")) > 0) == hinted_bells.has(bell)
    answer_rightly(tab)
    go_on(tab)
  }

  tab.press("h")
  lines = tab.texts(css("#score > *"))
  go_on(tab)
  lines
}

test "each watch has just two hints, and its end counts those that she took" {
  set_time_limit(120s)
  tab = open_tab("/")
  (score, clean) = ("Eight bells: 8 of 8 read right", "A clean watch. Nothing got past you.")
  expect stand_watch(tab, [2, 5]) == [score, "2 hints used", clean]
  expect stand_watch(tab, []) == [score, clean]
  expect stand_watch(tab, [8]) == [score, "1 hint used", clean]
}
