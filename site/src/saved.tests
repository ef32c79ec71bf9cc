// What's saved when all goes well, and that the logbooks of earlier pages still open.
import json
import test_tabs { css, open_tab }
import ./helpers {
  all_stored, answer, answer_rightly, clear_logbook, figures, meetings_listed, notices,
  open_at_the_helm, open_meeting, open_with, storage_key, verdict, wrong_action,
}
import ./rules/helpers as rule_helpers { attempt, decision }
import ./rules/troubles { Trouble }

with test_tabs

test "an answer at the helm is stored as exactly this text, with its reading and its action apart" {
  tab = open_at_the_helm("Under power")
  tab.click("Give way")
  answer(tab, "Ship", 90)
  truth = `"truth":{"vessel":"ship","heading":130}`
  made =
    `{` + truth + `,"boat":"power","chance":{"is_astern":false,"wind":"port"},"action":"give_way"}`
  expect tab.stored(:local, storage_key)
    == `{"attempts":[{`
      + truth
      + `,"answer":{"vessel":"ship","heading":90}}],"carried":[],`
      + `"actions":[{"decision":`
      + made
      + `,"age":0}],`
      + `"meetings":[{"mistake":`
      + made
      + `,"owed":2}]}`
}

test "a wrong action is saved, opens its meeting, and leaves a valid reading alone" {
  tab = open_meeting("Under sail", :sailboat, 90)
  tab.click("Stand on")
  answer(tab, "Sailboat", 90)
  expect verdict(tab) == "Well read"
  tab.reload()
  tab.click("Logbook")
  expect figures(tab) == ["1", "100%", "0", "0 of 1"] and notices(tab) == []
  expect meetings_listed(tab) == [
    "You're under sail. The lights are on your port bow, and the wind is on your port beam.",
    "You saw a lone green light",
    "You chose “Stand on”. The right action is “Give way”.",
    "Take the right action 2 more times",
  ]
}

test "a wrong reading opens its pattern, and a meeting only if the action was wrong too" {
  (action, score, open) = each(("Stand on", "1 of 1", 0), ("Give way", "0 of 1", 1))
  tab = open_at_the_helm("Under power")
  tab.click(action)
  answer(tab, "Trawler", 120)
  expect verdict(tab) == "Not that type" and tab.is_visible("Right action") == (open == 0)
  tab.click("Logbook")
  expect figures(tab) == ["1", "0%", "1", score] and tab.count(css(".meetings li")) == open
}

test "two tabs keep each other's actions, and clearing removes them but not the choice of boat" {
  (one, other) = (open_at_the_helm("Under power"), open_tab("/"))
  one.click(wrong_action(one).label)
  answer_rightly(one)
  other.click("Under sail")
  other.click(wrong_action(other).label)
  answer_rightly(other)
  one.click("Logbook")
  expect figures(one) == ["2", "100%", "0", "0 of 2"] and one.count(css(".meetings li")) == 2
  clear_logbook(one)
  expect one.is_visible("Nothing logged yet")
  expect all_stored(one)
    == ["{storage_key}={json.encode(Logbook {})}", `boat-lights.mode="under_sail"`]
}

test "a meeting is still owed two after 500 answers to its lights in another boat, or in none" {
  (later, score) =
    each((some(decision(:power, :sailboat, 90, :give_way)), "500 of 500"), (none, "0 of 0"))
  var full = Logbook {}
  for made in [some(decision(:sail, :sailboat, 90, :stand_on))] + List.filled(500, later) {
    full.record(Entry { attempt: attempt(:sailboat, 90, :sailboat, 90), decision: made })
  }

  tab = open_with(json.encode(full))
  tab.click("Logbook")
  expect figures(tab) == ["500", "100%", "0", score] and notices(tab) == []
  expect tab.texts(css(".meetings .owed")) == ["Take the right action 2 more times"]
}

test "answers given in two tabs are both kept" {
  (one, other) = (open_tab("/"), open_tab("/"))
  answer(one, "Ship", 90)
  answer(other, "Trawler", 90)
  one.click("Logbook")
  expect figures(one) == ["2", "50%", "1"]
}

test "a logbook that was saved before misses were carried is still read" {
  truth = `"truth":{"vessel":"ship","heading":180}`
  tab = open_with(`{"attempts":[{` + truth + `,"answer":{"vessel":"pilot_boat","heading":5}}]}`)
  tab.click("Logbook")
  expect tab.texts(css(".mix-up")) == ["Ship on 180°, taken for a pilot boat on 005°"]
}

test "a logbook from before there were meetings opens as it was" {
  answers = [
    attempt(:ship, 120, :trawler, 120), attempt(:ship, 120, :ship, 120),
    attempt(:sailboat, 90, :sailboat, 90),
  ]
  tab = open_with(`{"attempts":` + json.encode(answers) + `,"carried":[]}`)
  tab.click("Logbook")
  expect figures(tab) == ["3", "66%", "1"] and meetings_listed(tab) == [] and notices(tab) == []
}

test "an old miss that now fits is closed, the others stay open, and nothing is called damaged" {
  carried = [
    Trouble { miss: attempt(:ship, 120, :motorboat, 120), owed: 2 },
    Trouble { miss: attempt(:pilot_boat, 90, :trawler, 90), owed: 2 },
  ]
  answers = List.filled(500, attempt(:trawler, 90, :trawler, 90))
  tab = open_with(json.encode(Logbook { attempts: answers, carried }))
  expect notices(tab) == []
  tab.click("Logbook")
  expect figures(tab) == ["500", "100%", "1"]
  expect tab.texts(css(".mix-up b, .owed")) == ["Pilot boat on 090°", "Read it right 2 more times"]
}

test "a saved answer that now fits is a miss in no count or list" {
  answers = [attempt(:ship, 90, :motorboat, 120), attempt(:sailboat, 90, :schooner, 90)]
  tab = open_with(json.encode(Logbook { attempts: answers }))
  tab.click("Logbook")
  expect figures(tab) == ["2", "100%", "0"] and tab.count(css(".mix-up")) == 0
  expect tab.texts(css(".petal.sure text")) == ["2/2", "Starboard beam"]
  expect tab.texts(css("tbody tr:nth-child(4) :is(th, td)")) == ["Ship", "1", "1", ""]
}
