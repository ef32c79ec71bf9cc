import ./helpers {
  Exchange, Turn, attempt, decision, lights_only, plain_meetings, plain_troubles, well_read,
}

test "a full logbook forgets its oldest answer" {
  (first, later) = (attempt(:ship, 0, :ship, 90), attempt(:trawler, 0, :trawler, 0))
  var book = Logbook { attempts: [first] }
  for _ in 0..499 { book.record(lights_only(later)) }
  expect book.attempts.size == 500 and book.attempts[0] == first
  book.record(lights_only(later))
  expect book.attempts.size == 500 and book.attempts[0] == later
}

const miss = attempt(:ship, 180, :ship, 0)
const other_lights = attempt(:pilot_boat, 0, :pilot_boat, 0)

test "a miss outlasts its place in the logbook, until it has been read right twice" {
  var book = Logbook { attempts: [miss] }
  for _ in 0..2 {
    for _ in 0..500 { book.record(lights_only(other_lights)) }
    expect not book.attempts.has(miss) and book.open_troubles().open.map(it => it.miss) == [miss]
    book.record(lights_only(attempt(:ship, 180, :ship, 180)))
  }

  expect book.open_troubles().open == []
}

test "a full logbook has the same open misses, in the same order, as one without a limit" (
  earlier: List<Exchange>,
  later: List<Exchange>,
) {
  (first, last) = (earlier.map(it => it.attempt()), later.map(it => it.attempt()))
  var book = Logbook { attempts: first + List.filled(max(500 - first.size, 0), other_lights) }
  for answer in last { book.record(lights_only(answer)) }
  expect book.open_troubles().open == plain_troubles(first + last)
}

test "carried misses that make no sense are dropped, and the rest are kept" {
  sound = Trouble { miss: attempt(:trawler, 90, :ship, 90), owed: 1 }
  damaged = each(
    sound,
    Trouble { miss: other_lights, owed: 2 },
    Trouble { miss: attempt(:ship, 0, :ship, 90), owed: 0 },
  )

  book = Logbook { attempts: [miss], carried: each([sound, damaged], [damaged, sound]) }
  expect book.open_troubles().open == [sound, Trouble { miss, owed: 2 }]
}

test "the open meetings, and their order, agree with a plain model" (turns: List<Turn>) {
  var book = Logbook {}, decisions = List<Decision>()

  // Each meeting is met several times over, so that some are closed and some opened again.
  for round in 0..4 {
    for i, turn in turns {
      made = turn.decision()
      decisions.push(
        if (i + round) % 3 == 0 { made } else { Decision { ..made, action: made.ruling().action } }
      )
    }
  }

  for made in decisions { book.record(well_read(made)) }
  expect book.open_meetings().open == plain_meetings(decisions)
}

test "an action is forgotten after 500 more answers, and its meeting stays open" {
  mistake = decision(:sail, :sailboat, 90, :stand_on)
  later = each(lights_only(other_lights), well_read(decision(:power, :sailboat, 90, :give_way)))
  var book = Logbook {}
  book.record(well_read(mistake))
  for _ in 0..499 { book.record(later) }
  expect book.actions[0].decision == mistake
  book.record(later)
  expect book.actions.size == if later.decision is none { 0 } else { 500 }
  expect book.actions.all(it => it.decision == later.decision)
  expect book.open_meetings().open == [OpenMeeting { mistake, owed: 2 }]
}
