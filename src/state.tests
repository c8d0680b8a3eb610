import ./simulation { brick }

const today = 20_000
const now = Moment.from_seconds(today * 86_400)

fn reading_at(minute: Int, indoor: units.Celsius = 20.0) -> Reading {
  Reading { minute, indoor, outdoor: 5.0, heater: 0.0 }
}

test "readings come back in order, and the last one sent for a minute wins" (
  batches: List<List<(u8, u8)>>,
) {
  var state = State {}, latest = Map<Int, Reading>()
  state.add_readings("a", [], now)
  for batch in batches {
    readings = batch.map(((step, warmth)) => reading_at((Int(step) - 9) * 240, F64(warmth) / 4.0))
    state.add_readings("a", readings, now)
    for reading in readings { latest[reading.minute] = reading }
  }

  expect state.readings("a") == latest.values().sorted_by(reading => reading.minute)
  expect state.reading_count("a") == latest.size
}

test "a house keeps its newest days, and doesn't push out another's" {
  var state = State {}
  state.add_readings("ab", [reading_at(0)], now)
  daily = List.filled_by(max_days + 3, day => reading_at(day * minutes_per_day))
  state.add_readings("a", daily, now)
  state.add_readings("a", [reading_at(-1)], now)

  expect state.readings("a") == daily[3..]
  expect state.readings("ab") == [reading_at(0)]
}

test "a clock may be five minutes fast, and no more" {
  var state = State {}
  minute = today * minutes_per_day
  expect state.add_readings("a", [reading_at(minute + 5)], now) succeeds
  expect state.add_readings("a", [reading_at(minute + 6)], now) fails :future_reading
}

test "a house is known once it has a history, and has no model until a fit" {
  var state = State {}
  expect state.current_model("a") fails :unknown_house
  state.add_readings("a", [], now)
  expect state.current_model("a") fails :no_model
}

test "a full server refuses a new house, but not an old one" {
  var state = State {}
  for number in 0..max_houses { state.add_readings("{number}", [], now) }
  expect state.add_readings("new", [], now) fails :too_many_houses
  expect state.add_readings("7", [reading_at(0)], now) succeeds
}

test "a fit that outlasts its house isn't given to a new one with the same name" {
  var state = State {}
  readings = [reading_at(0), reading_at(10)]
  samples = readings.map(reading => Sample { reading })
  state.add_readings("a", readings, now)
  serial = state.house("a").serial

  state.forget("a")
  expect state.consider("a", serial, brick, samples) fails :unknown_house
  state.add_readings("a", [], now)
  expect state.consider("a", serial, brick, samples) fails :unknown_house
  expect state.consider("a", state.house("a").serial, brick, samples).is_adopted
}
