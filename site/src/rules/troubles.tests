import ./helpers { Exchange, attempt, plain_troubles }

const miss = attempt(:trawler, 90, :pilot_boat, 90)

fn owed_after(attempts: [Attempt]) -> List<Int> { Troubles.after(attempts).open.map(it => it.owed) }

test "a miss is cleared by reading its pattern right twice, at any angle that shows it" {
  right = attempt(:trawler, 150, :trawler, 120)
  expect owed_after([miss]) == [2]
  expect owed_after([miss, right]) == [1]
  expect owed_after([miss, right, right]) == []
}

test "reading another pattern right doesn't clear a miss" {
  other_side = attempt(:trawler, 270, :trawler, 270)
  expect owed_after([miss, other_side, other_side]) == [2]
}

test "missing a pattern again starts it over as the newest trouble" {
  other = attempt(:ship, 180, :ship, 0)
  again = attempt(:trawler, 100, :motorboat, 90)
  troubles = Troubles.after([miss, other, attempt(:trawler, 90, :trawler, 90), again])
  expect troubles.open == [Trouble { miss: other, owed: 2 }, Trouble { miss: again, owed: 2 }]
}

test "an answer about one pattern, right or wrong, leaves the other misses in their places" {
  (first, last) = (attempt(:ship, 180, :ship, 0), attempt(:schooner, 270, :trawler, 270))
  expect Troubles.after([first, miss, last, attempt(:trawler, 90, :trawler, 90)]).open == [
    Trouble { miss: first, owed: 2 },
    Trouble { miss, owed: 1 },
    Trouble { miss: last, owed: 2 },
  ]
  expect Troubles.after([first, miss, last, miss]).open.map(it => it.miss) == [first, last, miss]
}

test "the open misses are those that a search back through her answers finds" (
  exchanges: List<Exchange>,
) {
  attempts = exchanges.map(it => it.attempt())
  expect Troubles.after(attempts).open == plain_troubles(attempts)
}

test "another valid reading of a lone white light is no trouble, and helps to clear one" {
  valid = attempt(:ship, 10, :anchored_boat, 200)
  expect owed_after([valid]) == []
  expect owed_after([attempt(:sailboat, 0, :trawler, 0), valid]) == [1]
}
