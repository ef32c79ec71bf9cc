import json
import test_tabs { css }
import ./helpers { figures, open_with }
import ./rules/helpers as rule_helpers { attempt }
import ./rules/troubles { Trouble }

with test_tabs

// The second of these three answers has an impossible heading.
const partly_damaged = `{"attempts":[`
  + `{"truth":{"vessel":"ship","heading":120},"answer":{"vessel":"trawler","heading":120}},`
  + `{"truth":{"vessel":"ship","heading":123},"answer":{"vessel":"ship","heading":120}},`
  + `{"truth":{"vessel":"sailboat","heading":90},"answer":{"vessel":"sailboat","heading":90}}`
  + `],"carried":[]}`

test "the answers on either side of a damaged one are kept" {
  tab = open_with(partly_damaged)
  tab.click("Logbook")
  expect figures(tab) == ["2", "50%", "1"]
}

test "an older miss stays open beside one that makes no sense" {
  carried = [
    Trouble { miss: attempt(:ship, 0, :ship, 90), owed: 7 },
    Trouble { miss: attempt(:pilot_boat, 90, :trawler, 90), owed: 1 },
  ]
  tab = open_with(json.encode(Logbook { attempts: [attempt(:ship, 90, :ship, 90)], carried }))
  tab.click("Logbook")
  expect tab.texts(css(".mix-up b, .owed")) == ["Pilot boat on 090°", "Read it right 1 more time"]
}
