import ./helpers { every_reading, may_show, textbook_lights }

fn seen_of(vessel: Vessel, heading: Heading) -> Pattern { Reading { vessel, heading }.pattern() }

// One reading for each pattern that there is.
fn samples() -> List<Reading> {
  Map.of(every_reading(), reading => (textbook_lights(reading), reading)).values()
}

test "every answer to every pattern is marked as the textbook has it, with either set of lamps" {
  set_time_limit(120s)
  for truth in samples() {
    lawful = every_reading().filter(it => may_show(it, textbook_lights(truth)))
    for answer in every_reading() {
      expect mark(truth.pattern(), answer)
        == if lawful.has(answer) {
          :fits
        } else if lawful.any(it => it.vessel == answer.vessel) {
          :wrong_heading
        } else {
          :wrong_type
        }
    }
  }
}

test "a lone white light has five readings" {
  astern = [Span { first: 295, last: 65 }]
  expect candidates(seen_of(:anchored_boat, 200)) == [
    Candidate { vessel: :sailboat, spans: astern },
    Candidate { vessel: :schooner, spans: astern, lamp_set: :other },
    Candidate { vessel: :motorboat, spans: astern },
    Candidate { vessel: :ship, spans: astern },
    Candidate { vessel: :anchored_boat, spans: [Span { first: 0, last: 355 }] },
  ]
}

test "two white lights in line may be either end of a vessel at anchor" {
  ends = [Span { first: 0, last: 0 }, Span { first: 180, last: 180 }]
  expect candidates(seen_of(:anchored_ship, 0)) == [
    Candidate { vessel: :anchored_boat, spans: ends, lamp_set: :other },
    Candidate { vessel: :anchored_ship, spans: ends },
  ]
}

test "the type is wrong only if no heading would mend the answer" {
  seen = seen_of(:motorboat, 90)
  expect mark(seen, Reading { vessel: :motorboat, heading: 70 }) == :fits
  expect mark(seen, Reading { vessel: :motorboat, heading: 65 }) == :wrong_heading
  expect mark(seen, Reading { vessel: :motorboat, heading: 180 }) == :wrong_heading
  expect mark(seen, Reading { vessel: :sailboat, heading: 90 }) == :wrong_type
  expect mark(seen_of(:anchored_boat, 90), Reading { vessel: :ship, heading: 90 }) == :wrong_heading
}

test "the candidates cover the headings that fit, and no others" {
  for truth in samples() {
    var listed = Set<Reading>()
    for candidate in candidates(truth.pattern()) {
      for span in candidate.spans {
        for steps in 0..=(span.last - span.first).floor_mod(360) / 5 {
          reading = Reading { vessel: candidate.vessel, heading: compass.turned(span.first, steps) }
          listed.add(reading)
          expect (candidate.lamp_set == :usual)
            == (textbook_lights(reading) == textbook_lights(truth))
        }
      }
    }

    lights = textbook_lights(truth)
    for reading in every_reading() { expect listed.has(reading) == may_show(reading, lights) }
  }
}
