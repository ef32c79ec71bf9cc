test "each vessel is described as the Rule that gives her lights has her" {
  expect Vessel.all.map(it => "{it.label}: {it.activity}, {it.rule}") == [
    "Sailboat: Under sail, no mast lamps, 25(a)",
    "Schooner: Under sail, with mast lamps, 25(c)",
    "Motorboat: Under power, less than 50 m, 23(a)",
    "Ship: Under power, 50 m or more, 23(a)",
    "Trawler: Trawling and making way, 26(b)",
    "Pilot boat: Under way on pilot duty, 29(a)",
    "Anchored boat: At anchor, less than 50 m, 30(b)",
    "Anchored ship: At anchor, 50 m or more, 30(a)",
  ]
}
