import ./helpers {
  Damage, Exchange, Turn, attempt, decision, plain_troubles, saved_with_damage, well_read,
}

test "a logbook that the page saved is read back whole" (
  older: List<Exchange>,
  latest: List<Exchange>,
  turns: List<Turn>,
) {
  var acted = Logbook {}
  for turn in turns { acted.record(well_read(turn.decision())) }
  book = Logbook {
    ..acted,
    attempts: latest.map(it => it.attempt()),
    carried: plain_troubles(older.map(it => it.attempt())),
  }

  for text in [json.encode(book), json.pretty(json.encode(book))] {
    expect sound_part(text) == book and loss_in(text) is none
  }
}

test "whichever answers are damaged, and however, the rest are kept in order and the loss is known" (
  answers: List<(Attempt, Damage?)>,
) {
  text = saved_with_damage(answers)
  sound = answers.filter(it => it.1 is none).map(it => it.0)
  expect sound_part(text) == Logbook { attempts: sound }
  loss = if sound.is_empty() { Loss.whole } else { Loss.part }
  expect loss_in(text) == if sound.size == answers.size { none } else { some(loss) }
}

const sample = Logbook {
  attempts: [
    attempt(:ship, 120, :trawler, 120),
    attempt(:motorboat, 225, :motorboat, 135),
    attempt(:sailboat, 90, :sailboat, 90),
  ],
  carried: [
    Trouble { miss: attempt(:pilot_boat, 90, :trawler, 90), owed: 2 },
    Trouble { miss: attempt(:ship, 180, :ship, 0), owed: 1 },
  ],
  actions: [
    Logged { decision: decision(:power, :ship, 120, :stand_on), age: 2 },
    Logged { decision: decision(:sail, :sailboat, 90, :stand_on), age: 0 },
  ],
  meetings: [
    OpenMeeting { mistake: decision(:power, :ship, 180, :give_way), owed: 1 },
    OpenMeeting { mistake: decision(:sail, :sailboat, 90, :stand_on), owed: 2 },
  ],
}

// Where a part of the sample starts and ends in its text.
fn place_of(part: Str) -> (Int, Int) {
  start = json.encode(sample).cut_text(part).0.size
  (start, start + part.size)
}

test "a wrong character anywhere costs her at most the answer, old miss, action or meeting that it's in" {
  set_time_limit(120s)
  stray = each("x", "\{", "}", "[", "]", "\"", ",", ":", "\\", "é")
  text = json.encode(sample)
  for at in 0..text.size {
    damaged = "{text[..at]}{stray}{text[at + 1..]}"
    book = sound_part(damaged)
    spared = Logbook {
      attempts: sample.attempts.filter(it => not is_at(at, json.encode(it))),
      carried: sample.carried.filter(it => not is_at(at, json.encode(it))),
      actions: sample.actions.filter(it => not is_at(at, json.encode(it))),
      meetings: sample.meetings.filter(it => not is_at(at, json.encode(it))),
    }

    expect book == spared or book == sample
    expect loss_in(damaged) == if damaged == text { none } else { some(Loss.part) }
  }
}

fn is_at(at: Int, part: Str) -> Bool {
  (start, end) = place_of(part)
  start <= at < end
}

test "a logbook that was cut short keeps all that came before the cut" {
  text = json.encode(sample)
  for size in 0..text.size {
    expect sound_part(text[..size]) == Logbook {
      attempts: sample.attempts.filter(it => place_of(json.encode(it)).1 <= size),
      carried: sample.carried.filter(it => place_of(json.encode(it)).1 <= size),
      actions: sample.actions.filter(it => place_of(json.encode(it)).1 <= size),
      meetings: sample.meetings.filter(it => place_of(json.encode(it)).1 <= size),
    }
  }
}

test "text that isn't a logbook at all is lost whole" {
  text =
    each("hello", "", "null", "7", "[]", `{}`, `{"a":1}`, `{"attempts":null}`, `{"attempts":3}`)
  expect sound_part(text) == Logbook {} and loss_in(text) == :whole
}

test "an old miss that makes no sense is a loss, and isn't saved again" {
  senseless = each(
    sample.carried[0],
    Trouble { miss: attempt(:trawler, 0, :trawler, 0), owed: 2 },
    Trouble { miss: attempt(:trawler, 0, :ship, 90), owed: 3 },
  )
  text = json.encode(Logbook { ..sample, carried: sample.carried + [senseless] })
  expect sound_part(text) == sample and loss_in(text) == :part
}

test "an open meeting that makes no sense is a loss, and isn't saved again" {
  senseless = each(
    sample.meetings[0],
    OpenMeeting { mistake: decision(:power, :trawler, 90, :give_way), owed: 2 },
    OpenMeeting { mistake: decision(:power, :trawler, 90, :stand_on), owed: 0 },
    OpenMeeting { mistake: decision(:power, :trawler, 90, :stand_on), owed: 3 },
  )
  text = json.encode(Logbook { ..sample, meetings: sample.meetings + [senseless] })
  expect sound_part(text) == sample and loss_in(text) == :part
}

// Earlier pages wrote no `carried`, and a later one may add a field.
expect loss_in(`{"attempts":[]}`) is none and loss_in(`{"attempts":[],"added":1}`) is none

test "deeply nested text is passed over quickly, and costs her nothing after it" {
  junk = `{"a":`.repeat(20_000) + "1" + "}".repeat(20_000)
  expect sound_part(junk + json.encode(sample)) == sample
}
