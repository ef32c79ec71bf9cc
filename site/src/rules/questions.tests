import random
import ./helpers { attempt, decision, every_reading }
import ./open_meetings { OpenMeetings }

fn throw(edit rng: random.Rng) -> Dice {
  numbers = List.filled_by(9, _ => u16(rng.below(65_536)))
  Dice {
    review: numbers[0],
    trouble: numbers[1],
    reason: numbers[2],
    vessel: numbers[3],
    face: numbers[4],
    heading: numbers[5],
    place: numbers[6],
    wind: numbers[7],
    kind: numbers[8],
  }
}

fn questions_after(
  attempts: [Attempt],
  count: Size,
  last_seen: Pattern? = none,
  due: [Decision] = [],
  throw_count: Size = 12,
) -> List<Question> {
  var rng = random.new(7)
  misses = troubles.due(Troubles.after(attempts))
  List.filled_by(
    count,
    _ => next(misses, due, last_seen, List.filled_by(throw_count, _ => throw(edit rng))),
  )
}

test "with no mistakes, every vessel comes up on every heading" {
  asked = questions_after([], 20_000)
  expect asked.all(question => question.reason == :fresh)
  expect Set.of(asked.map(question => question.truth)).size == every_reading().size
}

test "after a wrong type, questions cluster on that pattern and its lookalike" {
  asked = questions_after([attempt(:trawler, 120, :pilot_boat, 120)], 1000)
  near = asked.filter(it => 100 <= it.truth.heading <= 140)
  expect 300 < near.count(it => it.truth.vessel == :trawler) < 400
  expect 300 < near.count(it => it.truth.vessel == :pilot_boat) < 400
  expect 280 < asked.count(it => it.reason == :fresh) < 390
}

test "after a wrong heading, other vessels come up at that angle too" {
  asked =
    questions_after([attempt(:ship, 180, :ship, 0)], 1000).filter(it => it.reason == :missed_angle)
  expect 120 < asked.size < 220
  expect asked.all(it => it.truth.heading == 180)
  expect Set.of(asked.map(it => it.truth.vessel)).size == 6
}

test "the five newest troubles are reviewed, and an older one waits" {
  misses = under_way.map(vessel => attempt(vessel, 90, :anchored_boat, 0))
  asked = questions_after(misses, 500).filter(it => it.reason == :missed_pattern)
  vessels = Set.of(asked.map(it => it.truth.vessel))
  expect vessels.size == 5 and not vessels.has(:sailboat)
}

test "the lights that were just revealed aren't asked again at once" {
  miss = attempt(:trawler, 120, :pilot_boat, 120)
  seen = miss.truth.pattern()
  expect questions_after([miss], 500, last_seen: seen).all(it => it.truth.pattern() != seen)
}

test "there's still a question when every throw repeats those lights" {
  dice = Dice {
    review: 1,
    kind: 0,
    trouble: 0,
    reason: 0,
    vessel: 0,
    face: 0,
    heading: 4,
    place: 0,
    wind: 0,
  }

  miss = attempt(:trawler, 120, :pilot_boat, 120)
  expect next([miss], [], miss.truth.pattern(), [dice, dice]) == Question {
    truth: miss.truth,
    chance: Chance { is_astern: true, wind: :port },
    reason: :missed_pattern,
  }
}

// The throws that would repeat the miss are passed over, so its lookalike has a larger share.
test "straight after a miss, half of the questions are its lookalike" {
  miss = attempt(:trawler, 120, :pilot_boat, 120)
  asked = questions_after([miss], 1000, last_seen: miss.truth.pattern())
  expect 450 < asked.count(it => it.reason == :lookalike) < 560
}

test "a review turns the vessel by up to 20° either way, so that it isn't the same picture" {
  asked = questions_after([attempt(:trawler, 120, :pilot_boat, 120)], 500)
  headings = asked.filter(it => it.reason == :missed_pattern).map(it => it.truth.heading)
  expect Set.of(headings) == Set.of(compass.headings.filter(it => 100 <= it <= 140))
}

test "one fresh question in six is head-on" {
  expect 850 < questions_after([], 6000).count(it => it.truth.heading == 180) < 1150
}

test "for any vessel, both sidelights lie astern one time in three, and the wind is on either side" {
  asked = questions_after([], 12_000)
  for vessel in Vessel.all {
    chances = asked.filter(it => it.truth.vessel == vessel).map(it => it.chance)
    expect 29 <= chances.count(it => it.is_astern) * 100 / chances.size <= 37
    expect 46 <= chances.count(it => it.wind == :port) * 100 / chances.size <= 54
    expect 13 <= chances.count(it => it.is_astern and it.wind == :port) * 100 / chances.size <= 20
  }
}

test "the five newest meetings of her boat share the reviews evenly with a missed pattern" {
  var open = OpenMeetings.resumed([])
  for boat in Boat.all {
    for vessel in under_way { open.learn(decision(boat, vessel, 90, :both_turn)) }
  }

  asked =
    questions_after([attempt(:ship, 180, :ship, 0)], 3000, due: open_meetings.due(open, :power))
  repeats = asked.filter(it => it.reason == :missed_meeting(:power))
  expect 900 < repeats.size < 1100 and 900 < asked.count(it => it.reason == :fresh) < 1100
  expect Set.of(repeats.map(it => it.truth.vessel)) == Set.of(under_way[1..])
  expect not asked.any(it => it.reason == :missed_meeting(:sail))
}

test "a lone open meeting is two questions in three, but not straight after its own lights" {
  mistake = decision(:sail, :sailboat, 90, :stand_on)
  expect 620 < questions_after([], 1000, due: [mistake]).count(it => it.reason != :fresh) < 710

  // Two throws in three are passed over here, so this needs as many as the page makes.
  expect questions_after(
    [],
    500,
    last_seen: mistake.truth.pattern(),
    due: [mistake],
    throw_count: 48,
  ).all(it => it.reason == :fresh)
}
