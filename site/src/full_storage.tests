// What the page does when the browser has no room to save, in one tab or in two.
import json
import random
import test_tabs { BrowserTab, css, open_tab }
import ./helpers {
  answer, answer_rightly, clear_logbook, figures, go_on, go_to_next_night, is_warned, revealed,
  sightings, situation, storage_key, verdict, work_out, wrong_action,
}
import ./rules/attempts { Attempt }
import ./rules/helpers as rule_helpers { attempt }
import ./rules/logbook { Logbook }
import ./rules/sighting { Reading }

with test_tabs

const letters_switch = "Put a letter beside each lamp"

test "the drill goes on when the browser can't save" {
  tab = open_tab("/")
  tab.set_storage_full(true)
  answer(tab, "Trawler", 90)
  expect verdict(tab) == "Not that type"
  go_on(tab)
  expect tab.is_visible("Sighting 2 of 8")
}

// She has one saved answer, and one that couldn't be saved. There's room again now.
fn after_a_failed_save() -> BrowserTab {
  tab = open_tab("/")
  answer_rightly(tab)
  go_on(tab)
  tab.set_storage_full(true)
  answer_rightly(tab)
  expect is_warned(tab)
  tab.click("Dismiss")
  tab.set_storage_full(false)
  tab
}

test "after a failed save, her answers are saved along with whatever another tab has done" {
  (deed, shown, total) = each(("answers", 2, 8), ("clears", 0, 6), ("looks", 2, 8))
  (tab, other) = (after_a_failed_save(), open_tab("/"))
  if deed == "answers" { answer_rightly(other) }
  if deed == "clears" { clear_logbook(other) }
  other.close()
  expect sightings(tab) == shown
  for _ in 0..6 {
    go_on(tab)
    answer_rightly(tab)
    expect not is_warned(tab)
  }

  expect sightings(tab) == total
  tab.reload()
  expect sightings(tab) == total
}

test "after a failed save and another tab's answer, a miss and a wrong action count as usual" {
  (tab, other) = (after_a_failed_save(), open_tab("/"))
  answer_rightly(other)
  go_on(tab)
  tab.click("Under power")
  tab.click(wrong_action(tab).label)
  answer(tab, if work_out(tab).0 == "Anchored ship" { "Trawler" } else { "Anchored ship" }, 90)
  tab.reload()
  tab.click("Logbook")
  expect figures(tab) == ["3", "66%", "1", "0 of 1"]
}

type Which = first | second
type Step = answer(Which) | fill | make_room | dismiss(Which) | clear(Which) | reload(Which)

// A plain model of a browser with two tabs, each of which may have answers that it couldn't save.
data Browser { saved: List<Attempt> = [], unsaved: List<List<Attempt>> = [[], []], is_full: Bool }

fn take_step(step: Step, tabs: [BrowserTab], edit model: Browser) {
  match step {
    :fill | :make_room => {
      model.is_full = step == :fill
      for tab in tabs { tab.set_storage_full(model.is_full) }
    }
    :answer(which) => {
      tab = tabs[Int(which)]
      answer(tab, "Ship", 0)
      given = Attempt { truth: revealed(tab), answer: Reading { vessel: :ship, heading: 0 } }
      expect is_warned(tab) == model.is_full
      model.unsaved[Int(which)].push(given)
      if not model.is_full {
        model = Browser { saved: model.saved + model.unsaved[Int(which)], is_full: false }
      }

      go_to_next_night(tab)
    }
    :dismiss(which) => if is_warned(tabs[Int(which)]) { tabs[Int(which)].click("Dismiss") }
    :clear(which) => {
      tab = tabs[Int(which)]
      if sightings(tab) == 0 { return }

      // With no logbook to remove and no room to write one, the other tab can't be told.
      is_heard = not model.is_full or tab.stored(:local, storage_key) is not none
      clear_logbook(tab)
      model.unsaved[Int(which)].clear()
      if is_heard { model = Browser { is_full: model.is_full } }
    }
    :reload(which) => {
      tabs[Int(which)].reload()
      model.unsaved[Int(which)].clear()
    }
  }
}

fn expect_as_the_model(steps: [Step]) {
  tabs = [open_tab("/"), open_tab("/")]
  var model = Browser { is_full: false }
  for step in steps {
    take_step(step, tabs, edit model)
    stored = tabs[0].stored(:local, storage_key).map(text => json.decode<Logbook>(text).attempts)
    expect (stored else []) == model.saved
    for i, tab in tabs {
      expect sightings(tab) == model.saved.size + model.unsaved[i].size
    }
  }
}

fn steps_by(which: Which) -> List<Step> {
  [
    :answer(which),
    :answer(which),
    :fill,
    :make_room,
    :dismiss(which),
    :clear(which),
    :reload(which),
  ]
}

// A step takes a while, so this draws a few long runs and not hundreds of short ones.
test "whatever two tabs do, what's saved, shown and said is as a plain model says" {
  set_time_limit(240s)
  var rng = random.new(each(0..5))
  choices = steps_by(:first) + steps_by(:second)
  expect_as_the_model(List.filled_by(50, _ => choices[rng.below(choices.size)]))
}

test "when both tabs have an unsaved answer and one goes on, all is as the plain model says" {
  set_time_limit(240s)
  before: List<Step> = each([], [:answer(:first)], [:answer(:first), :clear(:first)])
  failures: List<Step> = [:fill, :answer(:first), :answer(:second), :dismiss(:first)]
  room: Step = each(:fill, :make_room)
  deed: Step = each(:answer(:first), :clear(:first))
  expect_as_the_model(before + failures + [room, deed, :make_room, :answer(:second)])
}

test "a tab that was frozen after a failed save keeps the answers that it didn't hear of" {
  (tab, others) = (after_a_failed_save(), List.filled(each(0, 3), attempt(:ship, 0, :ship, 0)))
  tab.store(:local, storage_key, json.encode(Logbook { attempts: others }), is_heard: false)
  go_on(tab)
  answer_rightly(tab)
  tab.reload()
  expect sightings(tab) == others.size + 1
}

test "a tab that couldn't save a setting follows another tab's change of it" {
  (tab, other) = (open_tab("/"), open_tab("/"))
  tab.set_storage_full(true)
  for control in ["Under sail", "How it works", letters_switch, "Aye aye"] { tab.click(control) }
  expect situation(tab).starts_with("You're under sail") and tab.count(css(".sea .letter")) == 3
  tab.set_storage_full(false)
  for control in ["Under power", "How it works", letters_switch, letters_switch] {
    other.click(control)
  }

  expect situation(tab).starts_with("You're under power") and tab.count(css(".sea .letter")) == 0
}

test "while storage is full, every dawn brings the notice back, until a save works" {
  (is_room_made, total) = each((false, 1), (true, 6))
  tab = open_tab("/")
  answer_rightly(tab)
  tab.set_storage_full(true)
  for _ in 0..4 {
    go_on(tab)
    answer_rightly(tab)
    expect is_warned(tab)
    tab.click("Dismiss")
    expect not is_warned(tab)
  }

  if is_room_made {
    tab.set_storage_full(false)
    go_on(tab)
    answer_rightly(tab)
    expect not is_warned(tab)
  }

  tab.reload()
  expect sightings(tab) == total
}

test "the notice goes when an answer is saved, but not for a setting while an answer is unsaved" {
  tab = open_tab("/")
  tab.set_storage_full(true)
  answer_rightly(tab)
  tab.set_storage_full(false)
  tab.click("Lights only")
  expect is_warned(tab)
  go_on(tab)
  answer_rightly(tab)
  expect not is_warned(tab) and sightings(tab) == 2
}
