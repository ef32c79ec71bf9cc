import ./rules/helpers { attempt, every_reading, textbook_lights }

fn under_way() -> List<Reading> { every_reading().filter(it => not it.vessel.is_anchored()) }

// She names the right type, and turns it the opposite way.
fn turned_about(truth: Reading) -> Attempt {
  attempt(
    truth.vessel,
    truth.heading,
    truth.vessel,
    if 70 <= truth.heading <= 290 { 0 } else { 180 },
  )
}

test "after a wrong heading, the lesson explains the lowest light that she saw" {
  for truth in under_way() {
    lights = textbook_lights(truth).replace(" light", "")
    expect lesson(turned_about(truth))
      == if lights.ends_with("green beside red") {
        "Green and red side by side mean that she's coming straight at you."
      } else if lights.ends_with("green") {
        "A green sidelight is her starboard side, so she's moving to your right."
      } else if lights.ends_with("red") {
        "A red sidelight is her port side, so she's moving to your left."
      } else {
        "With no sidelight showing, you're behind her. The lowest white light is on her stern."
      }
  }
}

// This has to hold however the lessons are reworded.
test "no lesson names a side that's turned away, or a way that she isn't going" {
  for truth in under_way() {
    said = lesson(turned_about(truth))
    east = compass.sine(truth.heading)
    if said.contains("starboard") or said.contains("your right") { expect east > 0 }
    if said.contains("port") or said.contains("your left") { expect east < 0 }
    if said.contains("at you") { expect truth.heading == 180 }
    if said.contains("behind") { expect compass.cosine(truth.heading) > 0 }
  }
}

test "any other lesson is about the vessel that was really there" {
  expect lesson(attempt(:trawler, 90, :pilot_boat, 270)) == reminder(:trawler)
  expect lesson(attempt(:ship, 0, :anchored_boat, 90)) == reminder(:ship)
  expect lesson(attempt(:anchored_ship, 90, :anchored_ship, 270)) == reminder(:anchored_ship)
  expect lesson(attempt(:anchored_boat, 90, :sailboat, 90)) == reminder(:anchored_boat)
}

table facts_to_teach(vessel: Vessel) -> (Str, Str) {
  :sailboat      => ("A sidelight with nothing above it means sail.", "Only an engine earns a masthead")
  :schooner      => ("Red over green, sailing", "may show this pair, or leave it off")
  :motorboat     => ("One white light over a sidelight means power.", "astern, only her sternlight")
  :ship          => ("A big ship shows two masthead lights.", "The lower one is forward")
  :trawler       => ("Green over white, trawling", "The lowest light tells you her heading")
  :pilot_boat    => ("White over red, pilot", "The lowest light tells you her heading")
  :anchored_boat => ("One white light, the same from all sides.", "could as well be a sternlight")
  :anchored_ship => ("Two white lights and no sidelights.", "The higher one is at her bow")
}

test "each vessel's reminder teaches her own lights" {
  for vessel in Vessel.all {
    (first, second) = facts_to_teach(vessel)
    expect reminder(vessel).starts_with(first) and reminder(vessel).contains(second)
  }
}

// The Rules let the first of each pair carry the lamps of the second: 25(c), 23(a)(ii) and 30(a).
const may_also_show: [(Vessel, Vessel)] = [
  (:sailboat, :schooner), (:motorboat, :ship), (:anchored_boat, :anchored_ship),
]

test "a smaller vessel is accepted for those lamps, and no lesson keeps them for the larger one" {
  for (named, real) in may_also_show {
    for heading in compass.headings {
      it = attempt(real, heading, named, heading)
      expect headline(it) == "That fits too"
      expect lesson(it).contains(" may") and not lesson(it).contains("only")
    }
  }
}

test "the words for a heading agree with the way that she's drawn" {
  for heading in compass.headings {
    said = pointing(heading)
    (east, north) = (F64(heading).to_radians().sin(), F64(heading).to_radians().cos())
    expect said.ends_with("the right") == (east > 0.01)
      and said.ends_with("the left") == (east < -0.01)

    // Within 22.5° of the beam, she's only crossing.
    expect said.contains("away") == (north > 0.38) and said.contains("you") == (north < -0.38)
    expect said.contains("straight") == (heading % 180 == 0)
  }
}

test "a reading that fits is never told off, even if it wasn't the real one" {
  (exact, near) = (attempt(:ship, 90, :ship, 90), attempt(:ship, 90, :ship, 120))
  expect headline(exact) == "Well read" and headline(near) == "Well read"
  expect explanation(exact) == "She was a ship on 090°, just as you said."
  expect explanation(near)
    == "She was a ship on 090°. You said a ship on 120°, which shows the same pattern."
  other = attempt(:anchored_boat, 200, :sailboat, 5)
  expect headline(other) == "That fits too"
  expect explanation(other)
    == "She was an anchored boat on 200°. You said a sailboat on 005°, which shows the same pattern."
}

expect spans([Span { first: 0, last: 0 }, Span { first: 180, last: 180 }]) == "000° or 180°"

test "she's told which lamps her type would need, even if her heading was wrong" {
  expect [
    attempt(:ship, 120, :motorboat, 150),
    attempt(:ship, 120, :motorboat, 240),
    attempt(:sailboat, 90, :schooner, 150),
    attempt(:schooner, 180, :sailboat, 175),
    attempt(:anchored_ship, 90, :anchored_boat, 45),
  ].map(it => explanation(it))
    == [
      "She was a ship on 120°. You said a motorboat on 150°, which shows the same pattern with a second masthead light added.",
      "She was a ship on 120°. Your motorboat can show that pattern with a second masthead light added, but not on 240°.",
      "She was a sailboat on 090°. You said a schooner on 150°, which shows the same pattern with red over green left off.",
      "She was a schooner on 180°. Your sailboat can show that pattern with red over green added, but not on 175°.",
      "She was an anchored ship on 090°. You said an anchored boat on 045°, which shows the same pattern with a second anchor light added.",
    ]
}

test "no lamps are spoken of when her usual ones would do, or when neither set would" {
  expect explanation(attempt(:anchored_boat, 90, :motorboat, 180))
    == "She was an anchored boat on 090°. Your motorboat can show that pattern, but not on 180°."
  expect explanation(attempt(:trawler, 90, :motorboat, 90))
    == "She was a trawler on 090°. You said a motorboat, which in this fleet never shows that pattern."
}

test "there are words for every set of lamps that isn't a vessel's usual one" {
  for vessel in Vessel.all {
    is_alike = vessel.lamps(lamp_set: :other) == vessel.lamps()
    expect (change_of_lamps(vessel, :other) is none) == is_alike
  }
}

expect headline(attempt(:anchored_boat, 90, :anchored_ship, 90)) == "Not that type"
expect headline(attempt(:anchored_boat, 90, :motorboat, 180)) == "Not on that heading"
expect headline(attempt(:anchored_boat, 90, :schooner, 20)) == "That fits too"
