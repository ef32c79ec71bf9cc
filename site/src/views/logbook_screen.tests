import json
import test_tabs { BrowserTab, css, open_tab, role }
import ../helpers {
  answer, answer_rightly, clear_logbook, figures, go_on, go_to_next_night, lights_in_the_dark,
  open_at_the_helm, open_with, storage_key,
}
import ../rules/attempts { Attempt }
import ../rules/helpers as rule_helpers { attempt }

with test_tabs

const evening = [
  attempt(:trawler, 90, :pilot_boat, 90),
  attempt(:trawler, 100, :pilot_boat, 270),
  attempt(:trawler, 110, :trawler, 90),
  attempt(:motorboat, 225, :motorboat, 135),
  attempt(:ship, 0, :anchored_boat, 90),
  attempt(:sailboat, 180, :sailboat, 180),
]

fn open_logbook(attempts: List<Attempt> = evening) -> BrowserTab {
  tab = open_with(json.encode(logbook.Logbook { attempts }))
  tab.click("Logbook")
  tab
}

test "the figures and the table add up an evening's answers" {
  tab = open_logbook()
  expect figures(tab) == ["6", "50%", "2"]
  expect tab.texts(css("tbody tr :is(th, td)")).chunks(4).map(row => row.join("|")) == [
    "Sailboat|1|1|",
    "Schooner|0|0|",
    "Motorboat|1|0|",
    "Ship|1|1|",
    "Trawler|3|1|Pilot boat ×2",
    "Pilot boat|0|0|",
    "Anchored boat|0|0|",
    "Anchored ship|0|0|",
  ]
}

test "a click on “Seen” sorts the types from the least seen, a second from the most, and a third unsorts them" {
  seen = List.filled(10, Vessel.trawler) + [:ship, :ship, :sailboat]
  tab = open_logbook(attempts: seen.map(vessel => attempt(vessel, 90, vessel, 90)))
  names = css("tbody tr > :first-child")
  unseen: List<Text> = ["Schooner", "Motorboat", "Pilot boat", "Anchored boat", "Anchored ship"]
  tab.click("Seen")
  expect tab.texts(names) == unseen + ["Sailboat", "Ship", "Trawler"]
  tab.click("Seen")
  expect tab.texts(names)[..3] == ["Trawler", "Ship", "Sailboat"]
  tab.click("Seen")
  expect tab.texts(names) == Vessel.all.map(vessel => "{vessel.label}")
}

test "the rose shows which angles were misjudged" {
  tab = open_logbook()
  expect tab.texts(css(".petal.sure .name")) == ["Bow", "Stern"]
  expect tab.texts(css(".petal.shaky text")) == ["2/3", "Starboard beam"]
  expect tab.texts(css(".petal.lost text")) == ["0/1", "Port bow"]
  expect tab.attribute(css(".petal.shaky .score"), "transform")?.starts_with("translate(72.0 ")
    == true

  // The starboard beam's petal starts at 67.5°, at a radius of 100.
  expect tab.attribute(css(".petal.shaky path"), "d")?.starts_with("M 92.4 -38.3 ") == true
}

// site/test/rose_colors.mjs checks that these grades are painted green, brass and red.
test "an angle is sure from 85% right and shaky from 60%, and its score is shown and told" {
  (right, grade) = each((17, "sure"), (16, "shaky"), (12, "shaky"), (11, "lost"))
  tab = open_logbook(
    attempts: List.filled_by(20, i => attempt(:ship, 90, :ship, if i < right { 90 } else { 270 }))
  )
  expect tab.texts(css(".petal.{grade} text")) == ["{right}/20", "Starboard beam"]
  expect tab.name_of(css(".petal.{grade}")) == "Starboard beam: {right} of 20"
}

test "a sternlight that's taken for a vessel coming straight on isn't a heading read right" {
  tab = open_logbook(attempts: [
    attempt(:sailboat, 0, :trawler, 180), attempt(:sailboat, 45, :trawler, 45),
  ])
  expect tab.texts(css(".petal.lost text")) == ["0/1", "Stern"]
  expect tab.texts(css(".petal.sure text")) == ["1/1", "Starboard quarter"]
}

test "the patterns to master are listed from the newest, with what's owed on each" {
  tab = open_logbook()
  expect tab.texts(css(".mix-up, .troubles figcaption, .owed")) == [
    "Motorboat on 225°, taken for a motorboat on 135°",
    "You saw white over red",
    "Your answer would show white over green",
    "Read it right 2 more times",
    "Trawler on 100°, taken for a pilot boat on 270°",
    "You saw green over white over green",
    "Your answer would show white over red over red",
    "Read it right 1 more time",
  ]
}

test "the words above the patterns allow for an open meeting only in its own boat" {
  (named, under_power, under_sail) = each(
    ("Ship", "There are none.", "There are none. New questions come from the whole fleet."),
    (
      "Trawler",
      "The newest of these share the reviews with your open meetings.",
      "Most questions come from the newest of these, their lookalikes and their angles.",
    ),
  )
  told = css("div:has(> .troubles:not(.meetings)) > p")
  tab = open_at_the_helm("Under power")
  tab.click("Give way")
  answer(tab, named, 90)
  tab.click("Logbook")
  expect tab.texts(told) == [under_power]
  for control in ["Drill", "Under sail", "Logbook"] { tab.click(control) }
  expect tab.texts(told) == [under_sail]
}

test "a miss outlasts a reload, and comes back until it has been read right twice" {
  set_time_limit(120s)
  tab = open_tab("/")
  answer(tab, "Trawler", 130)
  tab.reload()
  var returns = 0
  for _ in 0..20 {
    if lights_in_the_dark(tab) == "white over white over green" { returns += 1 }
    answer_rightly(tab)
    if returns == 2 { break }
    go_to_next_night(tab)
  }

  expect returns == 2
  tab.click("Logbook")
  expect figures(tab)[2] == "0"
}

test "clearing the logbook asks first" {
  tab = open_logbook()
  tab.click("Clear the logbook")
  tab.press("escape")
  expect figures(tab)[0] == "6"
  clear_logbook(tab)
  tab.reload()
  tab.click("Logbook")
  expect tab.is_visible("Nothing logged yet")
  tab.click("Go on watch")
  expect tab.is_visible("Sighting 1 of 8")
}

test "nothing but an answer or a yes changes what's saved in the logbook" {
  set_time_limit(120s)
  tab = open_with(json.encode(logbook.Logbook { attempts: evening }))
  answer_rightly(tab)
  kept = tab.stored(:local, storage_key)
  go_on(tab)
  letters = "Put a letter beside each lamp"
  for control in [
    role(:button, "How it works"), letters, letters, "Aye aye", "Trawler", "Turn to port",
    "Study the fleet", "Ship", "Daylight", "Logbook", "Seen", "Clear the logbook", "Cancel",
  ] {
    tab.click(control)
    expect tab.stored(:local, storage_key) == kept
  }

  tab.reload()
  tab.click("Logbook")
  expect figures(tab)[0] == "7"
}

test "the drill goes on when some of what was saved can't be read" {
  tab = open_with(json.encode(logbook.Logbook { attempts: evening }).replace("225", "999"))
  tab.click("Logbook")
  expect figures(tab) == ["5", "60%", "1"]
  tab.click("Drill")
  answer_rightly(tab)
  tab.click("Logbook")
  expect figures(tab)[..2] == ["6", "66%"]
}

test "a full logbook of nothing but mistakes still opens" {
  set_time_limit(120s)
  attempts =
    List.filled_by(500, i => attempt(Vessel.all[i % 8], i % 72 * 5, Vessel.all[(i + 1) % 8], 180))
  tab = open_with(json.encode(logbook.Logbook { attempts }))
  answer_rightly(tab)
  tab.click("Logbook")
  expect figures(tab)[..2] == ["500", "0%"]
}

test "a miss stays on the list when a full logbook forgets the answer, until the logbook is cleared" {
  set_time_limit(120s)
  attempts = [attempt(:ship, 180, :ship, 0)] + List.filled(499, attempt(:trawler, 0, :trawler, 0))
  tab = open_with(json.encode(logbook.Logbook { attempts }))
  answer_rightly(tab)
  tab.reload()
  tab.click("Logbook")
  expect figures(tab) == ["500", "100%", "1"]
  expect tab.texts(css(".mix-up")) == ["Ship on 180°, taken for a ship on 000°"]
  clear_logbook(tab)
  tab.click("Go on watch")
  answer_rightly(tab)
  tab.click("Logbook")
  expect figures(tab) == ["1", "100%", "0"]
}
