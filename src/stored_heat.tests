import random
import ./sampling { samples_of }
import ./scoring { horizon_minutes, replay }
import ./simulation { brick }

fn heated(minute: Minute, heater: Power) -> MinuteReading {
  MinuteReading { minute, indoor: 20.0, outdoor: 10.0, heater }
}

// Each minute takes the heat half of the way to the heater's setting.
const quick = Model { ..brick, lag_minutes: 2.0 }

test "the heat follows the readings, and then the heater's setting since the newest" {
  readings = [heated(0, 0.0), heated(2, 1.0)]
  expect heat_at(quick, readings, each(0.0, 1.0), now: 2) == 0.75
  expect heat_at(quick, readings, 0.0, now: 3) == 0.375
  expect heat_at(quick, readings, 1.0, now: 3) == 0.875
}

test "a reading that's dated after now doesn't count, and nor does one that's over 90 minutes old" {
  slow = Model { ..brick, lag_minutes: 480.0 }
  expect heat_at(slow, [], 0.5, now: 0) == 0.5
  expect heat_at(slow, [heated(1, 1.0)], 0.5, now: 0) == 0.5
  expect heat_at(slow, [heated(0, 0.0), heated(1, 1.0)], 0.5, now: 0) == 0.0
  expect heat_at(slow, [heated(0, 0.0)], 1.0, now: 90) < 0.2
  expect heat_at(slow, [heated(0, 0.0)], 1.0, now: 91) == 1.0
  expect heat_at(slow, [heated(0, 0.0), heated(92, 0.0)], 1.0, now: 91) == 1.0
}

fn is_guess(minutes: [Int], now: Minute, model: Model = quick) -> Bool {
  is_heat_guessed(model, minutes.map(minute => heated(minute, 1.0)), now)
}

test "the heat is a guess with no reading from the last 90 minutes, but not at a house's first" {
  expect is_guess([], now: 0) and is_guess([1], now: 0) and not is_guess([0], now: 0)
  expect is_guess([0, 92], now: 91) and not is_guess([0, 92], now: 90)
}

test "the heat is a guess from the end of a gap until five lags have passed" {
  expect is_guess([0, 91], now: 91) and not is_guess([0, 90], now: 90)
  expect is_guess([0, 91, 95], now: 100) and not is_guess([0, 91, 95], now: 101)

  // The lags count up to now, and aren't rounded.
  slower = Model { ..quick, lag_minutes: 2.1 }
  expect is_guess([0, 91], now: 101, slower) and not is_guess([0, 91], now: 102, slower)
}

test "the heat at a reading is the one that a fit has there, across any gaps" (
  model: Model,
  steps: List<(u8, Power)>,
) {
  var readings = List<MinuteReading>(), minute = 0
  for (wait, heater) in steps {
    minute += 1 + Int(wait) % 100
    readings.push(heated(minute, heater))
  }

  replay(model, :after([]), samples_of(readings), horizon_minutes, (at, room) => {
    expect (heat_at(model, readings, 0.5, readings[at].minute) - room.heat).abs() < 1e-9
  })
}

test "a replay begins with the heat that earlier readings leave, unless a gap comes between" {
  lead_in = LeadIn.after([heated(0, 0.0), heated(2, 1.0)])
  slow = Model { ..brick, lag_minutes: 480.0 }
  expect lead_in.heat_at_first(quick, heated(3, 0.0)) == 0.375
  expect lead_in.heat_at_first(slow, heated(92, 1.0)) < 0.2
  expect lead_in.heat_at_first(slow, heated(93, 1.0)) == 1.0
}

test "the readings that are too old to remember make no difference" (model: Model, seed: u16) {
  var rng = random.new(seed), readings = List<MinuteReading>(), minute = 0
  longest_wait = each(5, 90, 95)
  while minute < 10 * 1440 {
    minute += 1 + rng.below(longest_wait)
    readings.push(heated(minute, rng.float()))
  }

  now = minute + rng.below(92)
  remembered = readings.filter(reading => reading.minute >= oldest_remembered(model, now))
  expect (heat_at(model, remembered, 1.0, now) - heat_at(model, readings, 1.0, now)).abs() < 1e-8
}
