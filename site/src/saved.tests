import json
import random
import test_tabs { BrowserTab, css, open_tab }
import ./helpers {
  answer, answer_rightly, clear_logbook, figures, go_on, go_to_next_night, meetings_listed,
  mode_shown, open_at_the_helm, open_meeting, open_with, revealed, situation, storage_key, verdict,
  work_out, wrong_action,
}
import ./rules/attempts { Attempt }
import ./rules/helpers as rule_helpers { Damage, attempt, decision, saved_with_damage, well_read }
import ./rules/sighting { Reading }
import ./rules/troubles { Trouble }

with test_tabs

const some_lost = "Some of your logbook couldn't be read. The rest has been kept."
const all_lost = "Your logbook couldn't be read, so you're starting an empty one."
const letters_switch = "Put a letter beside each lamp"

fn notices(tab: BrowserTab) -> List<Text> { tab.texts(css(".notice p")) }

// The second of these three answers has an impossible heading.
const partly_damaged = `{"attempts":[`
  + `{"truth":{"vessel":"ship","heading":120},"answer":{"vessel":"trawler","heading":120}},`
  + `{"truth":{"vessel":"ship","heading":123},"answer":{"vessel":"ship","heading":120}},`
  + `{"truth":{"vessel":"sailboat","heading":90},"answer":{"vessel":"sailboat","heading":90}}`
  + `],"carried":[]}`

test "the answers on either side of a damaged one are kept" {
  tab = open_with(partly_damaged)
  tab.click("Logbook")
  expect figures(tab) == ["2", "50%", "1"]
}

test "an older miss stays open beside one that makes no sense" {
  carried = [
    Trouble { miss: attempt(:ship, 0, :ship, 90), owed: 7 },
    Trouble { miss: attempt(:pilot_boat, 90, :trawler, 90), owed: 1 },
  ]
  tab = open_with(json.encode(Logbook { attempts: [attempt(:ship, 90, :ship, 90)], carried }))
  tab.click("Logbook")
  expect tab.texts(css(".mix-up b, .owed")) == ["Pilot boat on 090°", "Read it right 1 more time"]
}

test "however an answer is damaged, she's told, and is shown the rest" {
  damage = Damage.all[each(0..Damage.all.size)]
  tab = open_with(saved_with_damage([
    (attempt(:ship, 120, :trawler, 120), none),
    (attempt(:ship, 180, :ship, 0), damage),
    (attempt(:sailboat, 90, :sailboat, 90), none),
  ]))
  expect notices(tab) == [some_lost]
  tab.click("Logbook")
  expect figures(tab) == ["2", "50%", "1"] and tab.texts(css(".mix-up b")) == ["Ship on 120°"]
}

test "she's told that some of her logbook couldn't be read, until an answer has been saved" {
  tab = open_with(partly_damaged)
  expect notices(tab) == [some_lost]
  answer_rightly(tab)
  expect notices(tab) == []
  tab.reload()
  expect notices(tab) == []
  tab.click("Logbook")
  expect figures(tab)[0] == "3"
}

test "she's told when what's saved isn't a logbook at all, and can drill as usual" {
  tab = open_with("hello")
  expect notices(tab) == [all_lost]
  answer(tab, "Ship", 90)
  expect verdict(tab) == "Well read"
  tab.click("Logbook")
  expect figures(tab) == ["1", "100%", "0"]
}

test "dismissing the news changes nothing that's saved" {
  tab = open_with(partly_damaged)
  tab.click("Dismiss")
  expect notices(tab) == [] and tab.stored(:local, storage_key) == partly_damaged
}

test "a newcomer is told nothing, until her logbook is damaged while the page is open" {
  tab = open_tab("/")
  expect notices(tab) == []
  tab.store(:local, storage_key, partly_damaged)
  expect notices(tab) == [some_lost]
}

test "two tabs that both rescued a logbook keep its sound answers, and each other's" {
  (one, other) = (open_with(partly_damaged), open_tab("/"))
  expect notices(other) == [some_lost]
  answer_rightly(one)
  answer_rightly(other)
  one.click("Logbook")
  expect figures(one)[..2] == ["4", "75%"] and notices(one) == []
}

// Every key in the browser's storage, with its text.
fn all_stored(tab: BrowserTab) -> List<Text> {
  tab.stored_keys(:local).map(key => "{key}={tab.stored(:local, key) else ""}")
}

test "clearing the logbook removes the text that couldn't be read" {
  tab = open_with("hello")
  answer(tab, "Ship", 90)
  expect all_stored(tab).any(it => it.contains("hello"))
  clear_logbook(tab)
  expect not all_stored(tab).any(it => it.contains("hello"))
}

test "whatever was saved or set aside, clearing leaves only an empty logbook and the letters switch" {
  tab = open_with(each(partly_damaged, partly_damaged[..100], partly_damaged.replace("123", "120")))
  tab.store(:local, "boat-lights.letters", "true")

  // The page used to set an unreadable logbook aside under this key.
  if each(false, true) { tab.store(:local, "{storage_key}.unread", "hello") }
  if each(false, true) { answer_rightly(tab) }
  clear_logbook(tab)
  expect all_stored(tab) == ["boat-lights.letters=true", "{storage_key}={json.encode(Logbook {})}"]
  expect notices(tab) == []
}

test "an old miss is listed, and can be cleared, even if no answer could be read" {
  carried = [Trouble { miss: attempt(:pilot_boat, 90, :trawler, 90), owed: 2 }]
  text = json.encode(Logbook { attempts: [attempt(:ship, 120, :ship, 120)], carried })
  tab = open_with(text.replace("120", "123"))
  expect notices(tab) == [some_lost]
  tab.click("Logbook")
  expect figures(tab) == ["0", "–", "1"]
  expect tab.texts(css(".mix-up b")) == ["Pilot boat on 090°"]
  clear_logbook(tab)
  expect tab.is_visible("Nothing logged yet")
}

test "an old miss that now fits is closed, the others stay open, and nothing is called damaged" {
  carried = [
    Trouble { miss: attempt(:ship, 120, :motorboat, 120), owed: 2 },
    Trouble { miss: attempt(:pilot_boat, 90, :trawler, 90), owed: 2 },
  ]
  answers = List.filled(500, attempt(:trawler, 90, :trawler, 90))
  tab = open_with(json.encode(Logbook { attempts: answers, carried }))
  expect notices(tab) == []
  tab.click("Logbook")
  expect figures(tab) == ["500", "100%", "1"]
  expect tab.texts(css(".mix-up b, .owed")) == ["Pilot boat on 090°", "Read it right 2 more times"]
}

test "a saved answer that now fits is a miss in no count or list" {
  answers = [attempt(:ship, 90, :motorboat, 120), attempt(:sailboat, 90, :schooner, 90)]
  tab = open_with(json.encode(Logbook { attempts: answers }))
  tab.click("Logbook")
  expect figures(tab) == ["2", "100%", "0"] and tab.count(css(".mix-up")) == 0
  expect tab.texts(css(".petal.sure text")) == ["2/2", "Starboard beam"]
  expect tab.texts(css("tbody tr:nth-child(4) :is(th, td)")) == ["Ship", "1", "1", ""]
}

test "a wrong action is saved, opens its meeting, and leaves a valid reading alone" {
  tab = open_meeting("Under sail", :sailboat, 90)
  tab.click("Stand on")
  answer(tab, "Sailboat", 90)
  expect verdict(tab) == "Well read"
  tab.reload()
  tab.click("Logbook")
  expect figures(tab) == ["1", "100%", "0", "0 of 1"] and notices(tab) == []
  expect meetings_listed(tab) == [
    "You're under sail. The lights are on your port bow, and the wind is on your port beam.",
    "You saw a lone green light",
    "You chose “Stand on”. The right action is “Give way”.",
    "Take the right action 2 more times",
  ]
}

test "a wrong reading opens its pattern, and a meeting only if the action was wrong too" {
  (action, score, open) = each(("Stand on", "1 of 1", 0), ("Give way", "0 of 1", 1))
  tab = open_at_the_helm("Under power")
  tab.click(action)
  answer(tab, "Trawler", 120)
  expect verdict(tab) == "Not that type" and tab.is_visible("Right action") == (open == 0)
  tab.click("Logbook")
  expect figures(tab) == ["1", "0%", "1", score] and tab.count(css(".meetings li")) == open
}

test "a damaged action costs her neither its sighting nor the other actions" {
  var sound = Logbook {}
  for made in [
    decision(:power, :ship, 120, :stand_on),
    decision(:power, :ship, 180, :both_turn),
    decision(:sail, :trawler, 240, :give_way),
  ] {
    sound.record(well_read(made))
  }

  tab = open_with(
    json.encode(sound).replace(`"both_turn"`, each(`"ram_her"`, "null", `"`, `}}`, `{{`))
  )
  expect notices(tab) == [some_lost]
  tab.click("Logbook")
  expect figures(tab) == ["3", "100%", "0", "2 of 2"]
}

test "a logbook from before there were meetings opens as it was" {
  tab = open_with(partly_damaged.replace("123", "120"))
  tab.click("Logbook")
  expect figures(tab) == ["3", "66%", "1"] and meetings_listed(tab) == [] and notices(tab) == []
}

test "two tabs keep each other's actions, and clearing removes them but not the choice of boat" {
  (one, other) = (open_at_the_helm("Under power"), open_tab("/"))
  one.click(wrong_action(one).label)
  answer_rightly(one)
  other.click("Under sail")
  other.click(wrong_action(other).label)
  answer_rightly(other)
  one.click("Logbook")
  expect figures(one) == ["2", "100%", "0", "0 of 2"] and one.count(css(".meetings li")) == 2
  clear_logbook(one)
  expect one.is_visible("Nothing logged yet")
  expect all_stored(one)
    == ["{storage_key}={json.encode(Logbook {})}", `boat-lights.mode="under_sail"`]
}

test "a meeting is still owed two after 500 answers to its lights in another boat, or in none" {
  (later, score) =
    each((some(decision(:power, :sailboat, 90, :give_way)), "500 of 500"), (none, "0 of 0"))
  var full = Logbook {}
  for made in [some(decision(:sail, :sailboat, 90, :stand_on))] + List.filled(500, later) {
    full.record(Entry { attempt: attempt(:sailboat, 90, :sailboat, 90), decision: made })
  }

  tab = open_with(json.encode(full))
  tab.click("Logbook")
  expect figures(tab) == ["500", "100%", "0", score] and notices(tab) == []
  expect tab.texts(css(".meetings .owed")) == ["Take the right action 2 more times"]
}

fn is_warned(tab: BrowserTab) -> Bool {
  tab.is_visible("Your changes couldn't be saved on this device.")
}

fn sightings(tab: BrowserTab) -> Int {
  tab.click("Logbook")
  count = if figures(tab).first() is some(text) { text.to_int() else panic("no count") } else { 0 }
  tab.click("Drill")
  count
}

// She has one saved answer, and one that couldn't be saved. There's room again now.
fn after_a_failed_save() -> BrowserTab {
  tab = open_tab("/")
  answer_rightly(tab)
  go_on(tab)
  tab.set_storage_full(true)
  answer_rightly(tab)
  expect is_warned(tab)
  tab.click("Dismiss")
  tab.set_storage_full(false)
  tab
}

test "after a failed save, her answers are saved along with whatever another tab has done" {
  (deed, shown, total) = each(("answers", 2, 8), ("clears", 0, 6), ("looks", 2, 8))
  (tab, other) = (after_a_failed_save(), open_tab("/"))
  if deed == "answers" { answer_rightly(other) }
  if deed == "clears" { clear_logbook(other) }
  other.close()
  expect sightings(tab) == shown
  for _ in 0..6 {
    go_on(tab)
    answer_rightly(tab)
    expect not is_warned(tab)
  }

  expect sightings(tab) == total
  tab.reload()
  expect sightings(tab) == total
}

test "after a failed save and another tab's answer, a miss and a wrong action count as usual" {
  (tab, other) = (after_a_failed_save(), open_tab("/"))
  answer_rightly(other)
  go_on(tab)
  tab.click("Under power")
  tab.click(wrong_action(tab).label)
  answer(tab, if work_out(tab).0 == "Anchored ship" { "Trawler" } else { "Anchored ship" }, 90)
  tab.reload()
  tab.click("Logbook")
  expect figures(tab) == ["3", "66%", "1", "0 of 1"]
}

type Which = first | second
type Step = answer(Which) | fill | make_room | dismiss(Which) | clear(Which) | reload(Which)

// A plain model of a browser with two tabs, each of which may have answers that it couldn't save.
data Browser { saved: List<Attempt> = [], unsaved: List<List<Attempt>> = [[], []], is_full: Bool }

fn take_step(step: Step, tabs: [BrowserTab], edit model: Browser) {
  match step {
    :fill | :make_room => {
      model.is_full = step == :fill
      for tab in tabs { tab.set_storage_full(model.is_full) }
    }
    :answer(which) => {
      tab = tabs[Int(which)]
      answer(tab, "Ship", 0)
      given = Attempt { truth: revealed(tab), answer: Reading { vessel: :ship, heading: 0 } }
      expect is_warned(tab) == model.is_full
      model.unsaved[Int(which)].push(given)
      if not model.is_full {
        model = Browser { saved: model.saved + model.unsaved[Int(which)], is_full: false }
      }

      go_to_next_night(tab)
    }
    :dismiss(which) => if is_warned(tabs[Int(which)]) { tabs[Int(which)].click("Dismiss") }
    :clear(which) => {
      tab = tabs[Int(which)]
      if sightings(tab) == 0 { return }

      // With no logbook to remove and no room to write one, the other tab can't be told.
      is_heard = not model.is_full or tab.stored(:local, storage_key) is not none
      clear_logbook(tab)
      model.unsaved[Int(which)].clear()
      if is_heard { model = Browser { is_full: model.is_full } }
    }
    :reload(which) => {
      tabs[Int(which)].reload()
      model.unsaved[Int(which)].clear()
    }
  }
}

fn expect_as_the_model(steps: [Step]) {
  tabs = [open_tab("/"), open_tab("/")]
  var model = Browser { is_full: false }
  for step in steps {
    take_step(step, tabs, edit model)
    stored = tabs[0].stored(:local, storage_key).map(text => json.decode<Logbook>(text).attempts)
    expect (stored else []) == model.saved
    for i, tab in tabs {
      expect sightings(tab) == model.saved.size + model.unsaved[i].size
    }
  }
}

fn steps_by(which: Which) -> List<Step> {
  [
    :answer(which),
    :answer(which),
    :fill,
    :make_room,
    :dismiss(which),
    :clear(which),
    :reload(which),
  ]
}

// A step takes a while, so this draws a few long runs and not hundreds of short ones.
test "whatever two tabs do, what's saved, shown and said is as a plain model says" {
  set_time_limit(240s)
  var rng = random.new(each(0..5))
  choices = steps_by(:first) + steps_by(:second)
  expect_as_the_model(List.filled_by(50, _ => choices[rng.below(choices.size)]))
}

test "so it is when both tabs have an answer that couldn't be saved, and one of them goes on" {
  set_time_limit(240s)
  before: List<Step> = each([], [:answer(:first)], [:answer(:first), :clear(:first)])
  failures: List<Step> = [:fill, :answer(:first), :answer(:second), :dismiss(:first)]
  room: Step = each(:fill, :make_room)
  deed: Step = each(:answer(:first), :clear(:first))
  expect_as_the_model(before + failures + [room, deed, :make_room, :answer(:second)])
}

test "a tab that was frozen after a failed save keeps the answers that it didn't hear of" {
  (tab, others) = (after_a_failed_save(), List.filled(each(0, 3), attempt(:ship, 0, :ship, 0)))
  tab.store(:local, storage_key, json.encode(Logbook { attempts: others }), is_heard: false)
  go_on(tab)
  answer_rightly(tab)
  tab.reload()
  expect sightings(tab) == others.size + 1
}

test "a tab that couldn't save a setting follows another tab's change of it" {
  (tab, other) = (open_tab("/"), open_tab("/"))
  tab.set_storage_full(true)
  for control in ["Under sail", "How it works", letters_switch, "Aye aye"] { tab.click(control) }
  expect situation(tab).starts_with("You're under sail") and tab.count(css(".sea .letter")) == 3
  tab.set_storage_full(false)
  for control in ["Under power", "How it works", letters_switch, letters_switch] {
    other.click(control)
  }

  expect situation(tab).starts_with("You're under power") and tab.count(css(".sea .letter")) == 0
}

test "while storage is full, every dawn brings the notice back, until a save works" {
  (is_room_made, total) = each((false, 1), (true, 6))
  tab = open_tab("/")
  answer_rightly(tab)
  tab.set_storage_full(true)
  for _ in 0..4 {
    go_on(tab)
    answer_rightly(tab)
    expect is_warned(tab)
    tab.click("Dismiss")
    expect not is_warned(tab)
  }

  if is_room_made {
    tab.set_storage_full(false)
    go_on(tab)
    answer_rightly(tab)
    expect not is_warned(tab)
  }

  tab.reload()
  expect sightings(tab) == total
}

test "the notice goes when an answer is saved, but not for a setting while an answer is unsaved" {
  tab = open_tab("/")
  tab.set_storage_full(true)
  answer_rightly(tab)
  tab.set_storage_full(false)
  tab.click("Lights only")
  expect is_warned(tab)
  go_on(tab)
  answer_rightly(tab)
  expect not is_warned(tab) and sightings(tab) == 2
}

test "a damaged logbook is set aside only once an answer has been saved in its place" {
  tab = open_with(partly_damaged)
  tab.set_storage_full(true)
  answer_rightly(tab)
  expect is_warned(tab) and notices(tab).has(some_lost)
  expect all_stored(tab) == ["{storage_key}={partly_damaged}"]
  tab.set_storage_full(false)
  for _ in 0..2 {
    go_on(tab)
    answer_rightly(tab)
    expect notices(tab) == []
    expect all_stored(tab)[1..] == ["{storage_key}.replaced={partly_damaged}"]
  }

  tab.reload()
  expect sightings(tab) == 5
}

test "an answer at the helm is stored as exactly this text, with its reading and its action apart" {
  tab = open_at_the_helm("Under power")
  tab.click("Give way")
  answer(tab, "Ship", 90)
  truth = `"truth":{"vessel":"ship","heading":130}`
  made =
    `{` + truth + `,"boat":"power","chance":{"is_astern":false,"wind":"port"},"action":"give_way"}`
  expect tab.stored(:local, storage_key)
    == `{"attempts":[{`
      + truth
      + `,"answer":{"vessel":"ship","heading":90}}],"carried":[],`
      + `"actions":[{"decision":`
      + made
      + `,"age":0}],`
      + `"meetings":[{"mistake":`
      + made
      + `,"owed":2}]}`
}

test "damaged settings give way to the usual ones, with no notice, and can be saved again" {
  tab = open_with(json.encode(Logbook { attempts: [attempt(:ship, 90, :ship, 90)] }))
  for key in ["boat-lights.mode", "boat-lights.letters"] { tab.store(:local, key, "hello") }
  tab.reload()
  expect mode_shown(tab) == ["Lights only"] and tab.count(css(".letter")) == 0
  expect notices(tab) == [] and sightings(tab) == 1
  tab.click("Under sail")
  tab.reload()
  expect mode_shown(tab) == ["Under sail"]
}
