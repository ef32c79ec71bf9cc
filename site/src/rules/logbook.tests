import ./helpers { Exchange, attempt, plain_troubles }

test "a full logbook forgets its oldest answer" {
  (first, later) = (attempt(:ship, 0, :ship, 90), attempt(:trawler, 0, :trawler, 0))
  var book = Logbook { attempts: [first] }
  for _ in 0..499 { book.record(later) }
  expect book.attempts.size == 500 and book.attempts[0] == first
  book.record(later)
  expect book.attempts.size == 500 and book.attempts[0] == later
}

const miss = attempt(:ship, 180, :ship, 0)
const other_lights = attempt(:pilot_boat, 0, :pilot_boat, 0)

test "a miss outlasts its place in the logbook, until it has been read right twice" {
  var book = Logbook { attempts: [miss] }
  for _ in 0..2 {
    for _ in 0..500 { book.record(other_lights) }
    expect not book.attempts.has(miss) and book.open_troubles().open.map(it => it.miss) == [miss]
    book.record(attempt(:ship, 180, :ship, 180))
  }

  expect book.open_troubles().open == []
}

test "a full logbook has the same open misses, in the same order, as one without a limit" (
  earlier: List<Exchange>,
  later: List<Exchange>,
) {
  (first, last) = (earlier.map(it => it.attempt()), later.map(it => it.attempt()))
  var book = Logbook { attempts: first + List.filled(max(500 - first.size, 0), other_lights) }
  for answer in last { book.record(answer) }
  expect book.open_troubles().open == plain_troubles(first + last)
}

test "carried misses that make no sense are dropped, and the rest are kept" {
  sound = Trouble { miss: attempt(:trawler, 90, :ship, 90), owed: 1 }
  damaged = each(
    sound,
    Trouble { miss: other_lights, owed: 2 },
    Trouble { miss: attempt(:ship, 0, :ship, 90), owed: 0 },
  )

  book = Logbook { attempts: [miss], carried: each([sound, damaged], [damaged, sound]) }
  expect book.open_troubles().open == [sound, Trouble { miss, owed: 2 }]
}
