import ./fleet { Vessel }
import ./helpers { every_reading, may_show, textbook_lights }

fn met(
  boat: Boat,
  vessel: Vessel,
  heading: Heading,
  is_astern: Bool = false,
  wind: Side = :port,
) -> (Place, Side?, Action) {
  meeting = meeting_of(Reading { vessel, heading }.pattern(), boat, Chance { is_astern, wind })
  (meeting.place, meeting.wind, ruling(meeting).action)
}

test "crossing under power, you stand on only for power on your port bow" {
  expect met(:power, each(Vessel.motorboat, Vessel.pilot_boat), 120) == (:port_bow, none, :stand_on)
  expect met(:power, each(Vessel.sailboat, Vessel.trawler), 120) == (:port_bow, none, :give_way)
  expect met(:power, :motorboat, 240, is_astern: true) == (:starboard_bow, none, :give_way)
}

test "under power, both sidelights may call for any of the three actions" {
  expect met(:power, :ship, 180) == (:ahead, none, :both_turn)
  expect met(:power, :schooner, 180) == (:ahead, none, :give_way)
  expect met(:power, :trawler, 180, is_astern: true) == (:astern, none, :stand_on)
}

test "under sail, you stand on for power, unless she's trawling or you're behind her" {
  expect met(:sail, :ship, 240) == (:starboard_bow, some(:starboard), :stand_on)
  expect met(:sail, :trawler, 240) == (:starboard_bow, some(:starboard), :give_way)
  expect met(:sail, :motorboat, 20) == (:ahead, some(:port), :give_way)
}

test "between two boats under sail, the wind decides" {
  expect met(:sail, :sailboat, 90, wind: :starboard) == (:port_bow, some(:port), :give_way)
  expect met(:sail, :sailboat, 270) == (:starboard_bow, some(:starboard), :stand_on)
  expect met(:sail, :sailboat, 180) == (:ahead, some(:port), :give_way)
  expect met(:sail, :sailboat, 180, wind: :starboard) == (:ahead, some(:starboard), :stand_on)
}

test "overtaking and anchoring are each a reason just when some such reading fits" {
  (going_away, anchored) = (
    every_reading().filter(it => not it.vessel.is_anchored() and it.heading == 0),
    every_reading().filter(it => it.vessel.is_anchored() and it.heading % 90 == 0),
  )
  for truth in every_reading() {
    lights = textbook_lights(truth)
    reason = ruling(meeting_of(truth.pattern(), :sail, Chance { is_astern: true, wind: :port }))
    expect (reason is :overtaking | :overtaking_or_anchored)
      == going_away.any(it => may_show(it, lights))
    expect (reason is :anchored | :overtaking_or_anchored)
      == anchored.any(it => may_show(it, lights))
  }
}
