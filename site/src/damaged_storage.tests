// What the page does when some of what's stored can't be read.
import json
import test_tabs { css, open_tab }
import ./helpers {
  all_stored, answer, answer_rightly, clear_logbook, figures, go_on, is_warned, mode_shown, notices,
  open_with, sightings, storage_key, verdict,
}
import ./rules/helpers as rule_helpers { Damage, attempt, decision, saved_with_damage, well_read }
import ./rules/logbook { Logbook }
import ./rules/troubles { Trouble }

with test_tabs

const some_lost = "Some of your logbook couldn't be read. The rest has been kept."
const all_lost = "Your logbook couldn't be read, so you're starting an empty one."

// The second of these three answers has an impossible heading.
const partly_damaged = `{"attempts":[`
  + `{"truth":{"vessel":"ship","heading":120},"answer":{"vessel":"trawler","heading":120}},`
  + `{"truth":{"vessel":"ship","heading":123},"answer":{"vessel":"ship","heading":120}},`
  + `{"truth":{"vessel":"sailboat","heading":90},"answer":{"vessel":"sailboat","heading":90}}`
  + `],"carried":[]}`

test "the answers on either side of a damaged one are kept" {
  tab = open_with(partly_damaged)
  tab.click("Logbook")
  expect figures(tab) == ["2", "50%", "1"]
}

test "an older miss stays open beside one that makes no sense" {
  carried = [
    Trouble { miss: attempt(:ship, 0, :ship, 90), owed: 7 },
    Trouble { miss: attempt(:pilot_boat, 90, :trawler, 90), owed: 1 },
  ]
  tab = open_with(json.encode(Logbook { attempts: [attempt(:ship, 90, :ship, 90)], carried }))
  tab.click("Logbook")
  expect tab.texts(css(".mix-up b, .owed")) == ["Pilot boat on 090°", "Read it right 1 more time"]
}

test "however an answer is damaged, she's told, and is shown the rest" {
  damage = Damage.all[each(0..Damage.all.size)]
  tab = open_with(saved_with_damage([
    (attempt(:ship, 120, :trawler, 120), none),
    (attempt(:ship, 180, :ship, 0), damage),
    (attempt(:sailboat, 90, :sailboat, 90), none),
  ]))
  expect notices(tab) == [some_lost]
  tab.click("Logbook")
  expect figures(tab) == ["2", "50%", "1"] and tab.texts(css(".mix-up b")) == ["Ship on 120°"]
}

test "she's told that some of her logbook couldn't be read, until an answer has been saved" {
  tab = open_with(partly_damaged)
  expect notices(tab) == [some_lost]
  answer_rightly(tab)
  expect notices(tab) == []
  tab.reload()
  expect notices(tab) == []
  tab.click("Logbook")
  expect figures(tab)[0] == "3"
}

test "she's told when what's saved isn't a logbook at all, and can drill as usual" {
  tab = open_with("hello")
  expect notices(tab) == [all_lost]
  answer(tab, "Ship", 90)
  expect verdict(tab) == "Well read"
  tab.click("Logbook")
  expect figures(tab) == ["1", "100%", "0"]
}

test "dismissing the news changes nothing that's saved" {
  tab = open_with(partly_damaged)
  tab.click("Dismiss")
  expect notices(tab) == [] and tab.stored(:local, storage_key) == partly_damaged
}

test "a newcomer is told nothing, until her logbook is damaged while the page is open" {
  tab = open_tab("/")
  expect notices(tab) == []
  tab.store(:local, storage_key, partly_damaged)
  expect notices(tab) == [some_lost]
}

test "two tabs that both rescued a logbook keep its sound answers, and each other's" {
  (one, other) = (open_with(partly_damaged), open_tab("/"))
  expect notices(other) == [some_lost]
  answer_rightly(one)
  answer_rightly(other)
  one.click("Logbook")
  expect figures(one)[..2] == ["4", "75%"] and notices(one) == []
}

test "clearing the logbook removes the text that couldn't be read" {
  tab = open_with("hello")
  answer(tab, "Ship", 90)
  expect all_stored(tab).any(it => it.contains("hello"))
  clear_logbook(tab)
  expect not all_stored(tab).any(it => it.contains("hello"))
}

test "whatever was saved or set aside, clearing leaves only an empty logbook and the letters switch" {
  tab = open_with(each(partly_damaged, partly_damaged[..100], partly_damaged.replace("123", "120")))
  tab.store(:local, "boat-lights.letters", "true")

  // The page used to set an unreadable logbook aside under this key.
  if each(false, true) { tab.store(:local, "{storage_key}.unread", "hello") }
  if each(false, true) { answer_rightly(tab) }
  clear_logbook(tab)
  expect all_stored(tab) == ["boat-lights.letters=true", "{storage_key}={json.encode(Logbook {})}"]
  expect notices(tab) == []
}

test "an old miss is listed, and can be cleared, even if no answer could be read" {
  carried = [Trouble { miss: attempt(:pilot_boat, 90, :trawler, 90), owed: 2 }]
  text = json.encode(Logbook { attempts: [attempt(:ship, 120, :ship, 120)], carried })
  tab = open_with(text.replace("120", "123"))
  expect notices(tab) == [some_lost]
  tab.click("Logbook")
  expect figures(tab) == ["0", "–", "1"]
  expect tab.texts(css(".mix-up b")) == ["Pilot boat on 090°"]
  clear_logbook(tab)
  expect tab.is_visible("Nothing logged yet")
}

test "a damaged action costs her neither its sighting nor the other actions" {
  var sound = Logbook {}
  for made in [
    decision(:power, :ship, 120, :stand_on),
    decision(:power, :ship, 180, :both_turn),
    decision(:sail, :trawler, 240, :give_way),
  ] {
    sound.record(well_read(made))
  }

  tab = open_with(
    json.encode(sound).replace(`"both_turn"`, each(`"ram_her"`, "null", `"`, `}}`, `{{`))
  )
  expect notices(tab) == [some_lost]
  tab.click("Logbook")
  expect figures(tab) == ["3", "100%", "0", "2 of 2"]
}

test "a damaged logbook is set aside only once an answer has been saved in its place" {
  tab = open_with(partly_damaged)
  tab.set_storage_full(true)
  answer_rightly(tab)
  expect is_warned(tab) and notices(tab).has(some_lost)
  expect all_stored(tab) == ["{storage_key}={partly_damaged}"]
  tab.set_storage_full(false)
  for _ in 0..2 {
    go_on(tab)
    answer_rightly(tab)
    expect notices(tab) == []
    expect all_stored(tab)[1..] == ["{storage_key}.replaced={partly_damaged}"]
  }

  tab.reload()
  expect sightings(tab) == 5
}

test "damaged settings give way to the usual ones, with no notice, and can be saved again" {
  tab = open_with(json.encode(Logbook { attempts: [attempt(:ship, 90, :ship, 90)] }))
  for key in ["boat-lights.mode", "boat-lights.letters"] { tab.store(:local, key, "hello") }
  tab.reload()
  expect mode_shown(tab) == ["Lights only"] and tab.count(css(".letter")) == 0
  expect notices(tab) == [] and sightings(tab) == 1
  tab.click("Under sail")
  tab.reload()
  expect mode_shown(tab) == ["Under sail"]
}
