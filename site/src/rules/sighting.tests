import ./helpers { every_reading, optional_lights, textbook_lights }

test "every vessel on every heading shows the lights in the textbook" {
  for reading in every_reading() {
    expect reading.pattern().words() == textbook_lights(reading)
    expect reading.pattern(lamp_set: :other).words() == optional_lights(reading)
  }
}

test "a vessel coming straight on has her green light on the viewer's left" {
  expect Reading { vessel: :motorboat, heading: 180 }.dots() == [
    Dot { color: :white, right: 0, height: 80 },
    Dot { color: :green, right: -16_000, height: 42 },
    Dot { color: :red, right: 16_000, height: 42 },
  ]
}

test "a ship's lower masthead light leads the way" {
  expect Reading { vessel: :ship, heading: 90 }.dots().map(dot => dot.right)
    == [-80_000, 102_000, -74_000]
  expect Reading { vessel: :ship, heading: 270 }.dots().map(dot => dot.right)
    == [80_000, -102_000, 74_000]
}

test "a motorboat's second masthead light is the lower one, and leads the way too" {
  expect Reading { vessel: :motorboat, heading: 90 }.dots(lamp_set: :other)[..2] == [
    Dot { color: :white, right: 2000, height: 80 },
    Dot { color: :white, right: 56_000, height: 61 },
  ]
}

// Two lamps that merged into one dot would make a pattern that the student couldn't see.
test "no two dots are ever close enough to merge" {
  lamp_set = each(LampSet.usual, LampSet.other)
  for reading in every_reading() {
    dots = reading.dots(lamp_set: lamp_set)
    for i, dot in dots {
      for other in dots[..i] {
        expect (dot.height - other.height).abs() >= 15 or (dot.right - other.right).abs() >= 15_000
      }
    }
  }
}

test "a pair of white lights that leans at all leans plainly" {
  for heading in compass.headings.filter(it => it % 180 != 0) {
    dots = Reading { vessel: :anchored_ship, heading }.dots()
    expect (dots[0].right - dots[1].right).abs() >= 15_000
  }
}
