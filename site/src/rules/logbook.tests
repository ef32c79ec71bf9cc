import ./helpers { attempt }

test "a full logbook forgets its oldest answer" {
  (first, later) = (attempt(:ship, 0, :ship, 90), attempt(:trawler, 0, :trawler, 0))
  var book = Logbook { attempts: [first] }
  for _ in 0..499 { book.record(later) }
  expect book.attempts.size == 500 and book.attempts[0] == first
  book.record(later)
  expect book.attempts.size == 500 and book.attempts[0] == later
}
