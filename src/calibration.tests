import random
import ./planning { Question }
import ./readings { MinuteReading }
import ./simulation { brick, Home }
import ./units

fn night_with(factor: F64) -> Night { Night { ended: 0, predicted: 20.0, measured: 20.0, factor } }

fn factor_of(factors: [F64]) -> F64 {
  from_nights(factors.map(factor => night_with(factor))).factor
}

test "the factor is the median of the newest five nights, and 1 with under three" {
  expect factor_of([]) == 1.0 and factor_of([0.5, 0.5]) == 1.0
  expect factor_of([2.0, 0.5, 0.75]) == 0.75
  expect factor_of([2.0, 0.5, 0.75, 1.0]) == 0.875
  expect factor_of([2.0, 0.5, 0.75, 1.25, 1.5]) == 1.25
  expect factor_of([2.0, 0.5, 0.75, 1.25, 1.5, 2.0, 2.0]) == 1.25
}

test "the limits apply to the median, and not to each night" {
  expect factor_of([0.25, -3.0, 1.0]) == 0.4 and factor_of([3.0, 200.0, 1.0]) == 2.5
  expect factor_of([0.0, 0.0, 1.0, 1.0]) == 0.5
}

test "the newest five nights are listed as they are, even if they're too few to use" {
  counted = List.filled_by(each(0..=7), day => night_with(F64(day) - 2.0))
  expect from_nights(counted).nights == counted[..min(counted.size, 5)]
}

test "only the strength is calibrated, and it stays one that a fit may find" {
  (saved, factor, planned) = each((4.0, 0.5, 2.0), (0.1, 0.4, 0.05), (50.0, 2.5, 100.0))
  expect Calibration { factor, nights: [] }.applied_to(Model { ..brick, heater_strength: saved })
    == Model { ..brick, heater_strength: planned }
}

// Leaves out two hours of readings at the same time on each day but the latest.
fn with_daily_gaps(home: Home, edit rng: random.Rng) -> List<MinuteReading> {
  gap_end = 5 * rng.below(288)
  home.readings.filter(reading => {
    reading.minute >= home.minute - 1440
      or not (0 < (gap_end - reading.minute).floor_mod(1440) < 120)
  })
}

// The home is heated at random, or by a thermostat that may switch between readings.
fn expect_warm_on_time(
  seed: u16,
  minutes_per_reading: Int,
  has_thermostat: Bool,
  has_gaps: Bool = false,
) {
  var rng = random.new(seed)
  var home = Home(0, outdoor: 4.0, minutes_per_reading, swing: F64(rng.below(5)))
  truth = simulation.any_house(edit rng)
  now = 9 * 1440 + 5 * rng.below(288)
  if not has_thermostat { home.run_at_random(truth, now, edit rng) }
  while home.minute < now {
    home.run(
      truth,
      1m,
      is_on: home.indoor < if home.minute % 1440 / 60 is 5..=21 { 20.0 } else { 15.0 },
    )
  }

  // The target takes some heating, but is within reach.
  wake_minute = now + 30 + rng.below([90, 1440][rng.below(2)])
  (asked, wake) = (units.start_of(now), units.start_of(wake_minute))
  (coldest, warmest) = (home.indoor_at(wake, truth, wake), home.indoor_at(wake, truth, asked))
  target = coldest + (warmest - coldest) * (0.1 + 0.7 * rng.float())

  // The sensor's hundredths may be 1% of the degree that a night needs. A switch between readings
  // adds to that, since they don't say when it came.
  readings = if has_gaps { with_daily_gaps(home, edit rng) } else { home.readings }
  calibrated = from_nights(nights.recent(truth, readings, now, wake_minute))
  is_blurred = has_thermostat and minutes_per_reading > 1

  // Five lags after a gap, the guess at its heat can still be worth this many degrees.
  guessed = if has_gaps { 0.007 * truth.heater_strength * truth.lag_minutes / 60.0 } else { 0.0 }
  if not is_blurred { expect (calibrated.factor - 1.0).abs() < 0.012 + guessed }

  question = Question {
    indoor: home.indoor,
    heater: 0.0,
    target,
    wake,
    forecast: home.forecast(wake_minute),
  }

  model = calibrated.applied_to(truth)
  begin = match planning.plan(model, home.readings, question, asked) {
    :on_time(start, _) | :too_late(start, _) => start
    :warm_enough(_) => wake
  }

  // Any plan leaves out the minute in which it's asked for.
  slack = 0.012 * (target - coldest) + truth.heater_strength / 60.0
  expect home.indoor_at(wake, truth, begin) > target - slack
  expect home.indoor_at(wake, truth, min(begin + 1m, wake)) < target + slack
}

test "a home that follows its model is still warm on time, and not long before" (seed: u16) {
  expect_warm_on_time(seed, minutes_per_reading: each(1, 5), has_thermostat: each(true, false))
}

test "such a home is warm on time though its gateway is silent for two hours a day" (seed: u16) {
  expect_warm_on_time(
    seed,
    minutes_per_reading: each(1, 5),
    has_thermostat: each(true, false),
    has_gaps: true,
  )
}

test "a quick heater is warm on time though switches between readings put its factor 1.5% out" {
  expect_warm_on_time(30_336, minutes_per_reading: 5, has_thermostat: true)
}

test "a slow heater is warm on time though the heat that's guessed after gaps puts its factor 2% out" {
  expect_warm_on_time(20_485, minutes_per_reading: 1, has_thermostat: true, has_gaps: true)
}
