import ./readings { MinuteReading }
import ./sampling { samples_of }
import ./simulation { brick, cabin, Simulation, underfloor }
import ./tolerance { is_within }

fn fit(readings: [MinuteReading]) -> Model? {
  best_fit(samples_of(readings), min_gain: 1.0, is_thorough: each(false, true))?.model
}

test "the search finds a minimum, even at an end of its range" {
  expect (minimize(1.0, 100.0, 30, x => (x - 7.0).abs()) - 7.0).abs() < 0.001
  expect 1.0 < minimize(1.0, 100.0, 30, x => x) < 1.001
  expect 99.9 < minimize(1.0, 100.0, 30, x => -x) < 100.0
}

test "quick and slow houses are recovered from noisy readings" {
  truth = each(brick, cabin, underfloor)
  expect fit(Simulation { truth, days: 4 }.readings()) is some(found)
    and is_within(:five_percent_loose_lag, found, truth)
}

test "readings may be uneven, and have gaps" {
  readings = Simulation { days: 4, minutes_per_reading: 7 }.readings()
    .filter(reading => reading.minute % 1000 < 800 and reading.minute % 91 != 0)
  expect fit(readings) is some(found) and is_within(:five_percent_loose_lag, found, brick)
}

test "there's no model if the heater never ran, or the sensor is stuck" {
  expect fit([]) is none
  expect fit(Simulation { days: 2, has_heating: false }.readings()) is none

  stuck =
    Simulation { days: 2 }.readings().map(reading => MinuteReading { ..reading, indoor: 20.0 })
  expect fit(stuck) is none
}
