import random
import ./simulation { Airing, brick, cabin, Home, on_day, Simulation, underfloor, usual_timer }

fn minutes_set_aside(model: Model, readings: [MinuteReading]) -> List<Minute> {
  set_aside(model, :after([]), readings).filter(it => it.is_set_aside).map(it => it.reading.minute)
}

test "all of an open window is set aside, and nothing far from one" {
  house = Simulation {
    truth: each(brick, cabin, underfloor),
    minutes_per_reading: each(1, 10, 30),
    airing_minutes: each(20, 240),
    days: 3,
  }

  for sample in set_aside(house.truth, :after([]), house.readings()) {
    since_opening = sample.reading.minute % 1440 - 9 * 60
    if house.is_window_open(sample.reading.minute) { expect sample.is_set_aside }
    if not (-30 <= since_opening <= house.airing_minutes + 100) { expect not sample.is_set_aside }
  }
}

test "the hour after a window is set aside too, unless that would leave under half of the time" {
  (count, last_minute) = each((4, 90), (6, 30))
  var home = Home(0, outdoor: 4.0)
  airings = List.filled_by(count, part => Airing(24h / count * part, 30m, 0.6))
  home.follow(brick, usual_timer.aired(airings), on_day(2, 23h))
  for sample in set_aside(brick, :after([]), home.readings) {
    since_opening = sample.reading.minute % (1440 / count)
    if since_opening <= last_minute { expect sample.is_set_aside }
    if count == 6 and since_opening > last_minute { expect not sample.is_set_aside }
  }
}

test "the cooling at night isn't a window, even with a poor sensor" {
  house = Simulation { truth: each(brick, cabin, underfloor), noise: each(0.0, 0.05, 0.3) }
  expect minutes_set_aside(house.truth, house.readings()) == []
}

test "a reading that jumps up or down by itself is set aside, even at an end of the history" {
  var readings = Simulation { days: 1 }.readings()
  (at, degrees) = each((70, 60.0), (70, 0.0), (0, 60.0), (143, 0.0), (0, 0.0), (143, 60.0))
  readings[at].indoor = degrees
  expect minutes_set_aside(brick, readings).has(readings[at].minute)
}

fn expect_no_windows_in_steps(seed: Int, step: F64) {
  var rng = random.new(seed)
  house = Simulation { truth: simulation.any_house(edit rng), days: 2, noise: 0.0 }
  var readings = house.readings()
  for edit reading in readings { reading.indoor = (reading.indoor / step).round() * step }
  expect minutes_set_aside(house.truth, readings) == []
}

test "the steps of a coarse sensor aren't windows" (seed: u16) {
  expect_no_windows_in_steps(seed, step: each(0.1, 0.5, 1.0))
}

test "one step down isn't a window when it comes on top of a small miss" {
  expect_no_windows_in_steps(each(1452, 2206, 38649, 53213, 62711), step: 0.1)
}

test "a history with nothing to predict has no windows" {
  expect set_aside(brick, :after([]), []) == []
  expect minutes_set_aside(brick, Simulation { minutes_per_reading: 120 }.readings()) == []
}
