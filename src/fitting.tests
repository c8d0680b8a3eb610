import random
import ./simulation {
  Airing, brick, cabin, Home, on_day, radiators, Simulation, Timetable, underfloor, usual_timer,
}
import ./tolerance { is_within, Tolerance }

fn last_round(readings: [MinuteReading]) -> Round {
  training = split(readings).training
  var round = run_round(training, none)
  for _ in 1..rounds { round = run_round(training, round) }
  round
}

fn all_held_back(readings: [MinuteReading]) -> Split { Split { training: [], held_back: readings } }

test "the newest two days are held back, and an outage doesn't count toward them" {
  before_outage = Simulation { days: 4 }.readings()
  after_outage = Simulation { first_day: 30, days: 1 }.readings()
  expect split(before_outage).held_back == before_outage.last_items(2 * 144 + 1)
  expect split(before_outage + after_outage).held_back
    == before_outage.last_items(146) + after_outage
}

test "the time that a sensor is faulty doesn't count toward the held-back days either" {
  var readings = Simulation { days: 7 }.readings()
  for edit reading in readings[4 * 144..] { reading.indoor = 85.0 }
  expect split(readings).held_back == readings.last_items(5 * 144 + 1)
}

test "heating doesn't test a model while the sensor is faulty" {
  var readings = heated_once(2h, total: 48h)
  expect judging_samples(brick, brick, all_held_back(readings)) succeeds
  readings[30].indoor = 85.0
  expect judging_samples(brick, brick, all_held_back(readings)) fails :too_little_heating
}

test "daily airing doesn't make a house look drafty" {
  truth = each(brick, cabin, underfloor)
  house = Simulation { truth, airing_minutes: each(20, 60, 180) }
  readings = house.readings()

  // The windows would spoil a fit that counted them.
  with_windows = samples_of(split(readings).training)
  expect least_squares.best_fit(with_windows, min_gain: 2.0, is_thorough: false) is some(spoiled)
    and not is_within(:five_percent_loose_lag, spoiled.model, truth)

  round = last_round(readings)
  expect is_within(:five_percent_loose_lag, round.model, truth)
  expect 4 * house.airing_minutes <= round.minutes_set_aside <= 4 * (house.airing_minutes + 130)

  days = split(readings)
  judged = judging_samples(round.model, none, days)
  expect judged.all(it => it.is_set_aside or not house.is_window_open(it.reading.minute))
  true_error =
    scoring.error(truth, :after(days.training), judged) else panic("there are no samples")
  expect scoring.error(round.model, :after(days.training), judged) is some(degrees)
    and degrees < 1.1 * true_error
}

test "a round that has nothing new to set aside gives what a fresh search would" {
  training = Simulation { days: 4, airing_minutes: each(0, 60) }.readings()
  var round = run_round(training, none)
  for _ in 1..rounds {
    fresh = run_round(training, Round { ..round, samples: [] })
    round = run_round(training, round)
    expect round == fresh
  }
}

fn ordinary_house(edit rng: random.Rng) -> Model {
  heat_loss = 0.02 + 0.2 * rng.float()
  Model {
    heat_loss,
    heater_strength: heat_loss * (25.0 + 25.0 * rng.float()),
    lag_minutes: 5.0 + 85.0 * rng.float(),
  }
}

fn is_recovered(seed: Int) -> Bool {
  var rng = random.new(seed)
  truth = ordinary_house(edit rng)
  readings = Simulation { truth, seed, airing_minutes: rng.below(90), noise: 0.02 }.readings()
  is_within(:five_percent_loose_lag, last_round(readings).model, truth)
}

test "any ordinary house is recovered" (seed: u16) { expect is_recovered(seed) }

test "a few minutes' airing is noticed" {
  expect is_recovered(each(16, 22, 43, 663, 716, 846, 1086, 1612, 2390, 2435))
}

// A window that's barely ajar may not be found, and can then move the numbers by several percent.
test "up to half an hour's airing, at any time and of any size, hardly changes a house" (
  seed: u16,
) {
  var rng = random.new(seed)
  truth = ordinary_house(edit rng)
  house = Simulation {
    truth,
    seed,
    noise: 0.02,
    airing_minutes: 1 + rng.below(30),
    airing_from: 1m * rng.below(1440),
    airing_loss: 0.01 * 60.0.pow(rng.float()),
  }

  expect is_within(:ten_percent_any_lag, last_round(house.readings()).model, truth)
}

// A week of a brick house on a timer, which is aired at the same time each day.
fn aired_daily(opening: Duration, length: Duration, extra_loss: F64) -> List<MinuteReading> {
  var home = Home(0, outdoor: 4.0, swing: 4.0)
  timetable = usual_timer.aired([Airing(opening, length, extra_loss)])
  home.follow(brick, timetable, on_day(7, opening + length))
  home.readings
}

test "twenty minutes' airing at any hour, ajar or wide open, leaves a house on a timer as it is" {
  readings = aired_daily(1h * each(0..24), 20m, extra_loss: each(0.05, 0.2, 0.6))
  expect is_within(:five_percent_loose_lag, last_round(readings).model, brick)
}

fn expect_learned(
  truth: Model,
  readings: [MinuteReading],
  allowed: Tolerance = :five_percent_loose_lag,
) {
  (days, found) = (split(readings), last_round(readings).model)
  expect is_within(allowed, found, truth)
  expect scoring.error(found, :after(days.training), judging_samples(found, none, days))
      is some(degrees)
    and degrees < 0.03
}

test "long airing at the same time each day leaves a house on a timer as it is" {
  readings = each(aired_daily(8h, 1h, 0.2), aired_daily(8h, 1h, 0.6), aired_daily(12h, 3h, 0.2))
  expect_learned(brick, readings)
}

test "a window is found when the house is hardly warmer than the outdoors, or is colder" {
  (truth, airings) = each(
    (cabin, [Airing(3h, 2h, 0.1), Airing(14h, 1h, 0.1)]),
    (underfloor, [Airing(3h, 2h, 0.6), Airing(14h, 1h, 0.6)]),
  )

  // It's warmest at 15:00.
  var home = Home(on_day(1, 9h), outdoor: 4.0, swing: 4.0)
  home.follow(truth, usual_timer.aired(airings), on_day(8, 0h))
  expect_learned(truth, home.readings)
}

test "three hours' airing may be spread over the whole day" {
  count = each(6, 12, 18)
  airings = List.filled_by(count, part => Airing(24h / count * part, 3h / count, 0.3))
  var home = Home(0, outdoor: 4.0)
  home.follow(brick, usual_timer.aired(airings), on_day(9, 0h))
  expect_learned(brick, home.readings)
}

test "a window may be open for three of a day's four hours of heating" {
  var home = Home(0, outdoor: 4.0)
  home.follow(brick, Timetable([(0h, 4h)]).aired([Airing(20m, 3h, 0.6)]), on_day(9, 0h))
  expect_learned(brick, home.readings)
}

// Its heater is clearly quicker than it cools, so it isn't taken for its twin.
fn any_usual_house(edit rng: random.Rng) -> Model {
  house = simulation.any_house(edit rng)
  Model { ..house, lag_minutes: min(house.lag_minutes, 30.0 / house.heat_loss) }
}

// The house is aired for up to three hours a day in all, once in each equal part of the day.
fn expect_aired_house_learned(seed: Int, max_count: Int) {
  var rng = random.new(seed)
  truth = any_usual_house(edit rng)
  (count, first) = (1 + rng.below(max_count), rng.below(1440))
  length = 1m * (min(10 * count + rng.below(240), 180) / count)
  airings = List.filled_by(count, part => {
    opening = 1m * (first + part * 1440 / count + rng.below(720 / count))
    Airing(opening, length, extra_loss: 0.1 * 6.0.pow(rng.float()))
  })

  // Half of the training days may be set aside, so it takes over four to be sure of leaving two.
  var home = Home(rng.below(1440), outdoor: F64(rng.below(17) - 4), swing: F64(4 * rng.below(2)))
  home.follow(truth, usual_timer.aired(airings), on_day(9, 1h))

  // A slab loses so little heat that a window which is too slight to find still shows in its model.
  is_slab = truth.heat_loss < 0.03 and truth.lag_minutes > 200.0
  allowed: Tolerance = if is_slab { :ten_percent_loose_lag } else { :five_percent_loose_lag }
  expect_learned(truth, home.readings[rng.below(288)..], allowed)
}

test "up to three hours' airing a day, at any times, doesn't change what's learned" (seed: u16) {
  set_time_limit(120s)
  expect_aired_house_learned(seed, max_count: each(3, 12))
}

test "a drawn house whose windows were too slight to find is learned" {
  expect_aired_house_learned(9, max_count: 3)
}

test "a slab that the first round has found isn't lost once its windows are set aside" {
  expect_aired_house_learned(each(509, 681, 991), max_count: 3)
}

fn expect_drafty_house_learned(seed: Int) {
  var rng = random.new(seed)
  heat_loss = 0.1 + 0.9 * rng.float()
  truth = Model {
    heat_loss,
    heater_strength: heat_loss * (25.0 + 25.0 * rng.float()),
    lag_minutes: 5.0 + 25.0 * rng.float(),
  }

  var home = Home(0, outdoor: 4.0, swing: F64(4 * rng.below(2)))
  home.run_at_random(truth, on_day(5, 1h), edit rng)
  round = last_round(home.readings)
  expect is_within(:five_percent_loose_lag, round.model, truth) and round.minutes_set_aside == 0
}

test "a drafty house that's never aired is learned as it is, with nothing set aside" (seed: u16) {
  set_time_limit(120s)
  expect_drafty_house_learned(seed)
}

test "a drafty house isn't refused because the first round's quick search ends at an edge" {
  expect_drafty_house_learned(50040)
}

// Returns how many degrees three hours of heating add on a cold morning.
fn gain_from_preheating(house: Model) -> F64 {
  heated = simulation.after_night(house, 17.0, 4.0, off: 0h, on: 3h)
  heated - simulation.after_night(house, 17.0, 4.0, off: 3h, on: 0h)
}

// The thermostat may have little or no setback, and the heater may be too weak ever to reach it.
test "however little changes in a house, it's refused or its model knows how fast it warms" (
  seed: u16,
) {
  set_time_limit(120s)
  var rng = random.new(seed)
  usual = ordinary_house(edit rng)
  truth = each(usual, Model { ..usual, heater_strength: 8.0 * usual.heat_loss })
  setback = F64(rng.below(3))
  house = Simulation {
    truth,
    seed,
    days: 7,
    minutes_per_reading: 5,
    noise: 0.025 * F64(rng.below(3)),
    night_setting: 20.0 - setback,
  }

  round = last_round(house.settled_readings()) catch refusal {
    expect refusal.name is "too_steady" | "no_fit"
    expect setback == 0.0 or truth != usual
    return
  }

  expect (gain_from_preheating(round.model) / gain_from_preheating(truth) - 1.0).abs() < 0.2
}

test "the heat at the oldest reading is found, and isn't taken for a window or a miss" {
  var home = Home(0, outdoor: 4.0)
  home.follow(radiators, usual_timer, on_day(6, 0h))

  // The heater came on or stopped five minutes before.
  (time, heat) = each((6h + 5m, 0.096), (10h + 5m, 0.897))
  round = last_round(home.readings.filter(reading => reading.minute >= on_day(1, time)))
  expect (round.first_heat - heat).abs() < 0.01
  expect round.minutes_set_aside == 0 and round.training_error < 0.01
}

test "a window that's open as the readings begin isn't taken for a cold heater" {
  var home = Home(0, outdoor: 4.0)
  (opening, length) = (each(6h + 5m, 7h), each(30m, 2h, 3h))
  home.follow(brick, usual_timer.aired([Airing(opening, length, 0.6)]), on_day(6, opening + length))
  readings = home.readings.filter(reading => reading.minute >= on_day(1, opening))
  expect is_within(:five_percent_loose_lag, last_round(readings).model, brick)
}

test "a sensor that reports half degrees, or a wild reading now and then, still gives the house" {
  var readings = Simulation { days: 10 }.readings()
  has_spikes = each(false, true)
  for at, edit reading in readings {
    reading.indoor = if has_spikes and at % 300 == 77 {
      85.0
    } else {
      (reading.indoor * 2.0).round() / 2.0
    }
  }

  expect is_within(:five_percent_loose_lag, last_round(readings).model, brick)
}

test "a history that's too short, too sparse or unheated is refused" {
  expect last_round([]) fails :too_little_history
  expect last_round(Simulation { days: 3 }.readings()) fails :too_little_history
  expect last_round(Simulation { days: 5 }.readings()) succeeds
  expect last_round(Simulation { minutes_per_reading: 120 }.readings()) fails :too_little_history
  expect last_round(Simulation { has_heating: false }.readings()) fails :too_little_heating
}

test "a history that only its windows make too short is refused" {
  var shut = Home(0, outdoor: 4.0), aired = Home(0, outdoor: 4.0)
  shut.follow(brick, usual_timer, on_day(5, 1h))
  aired.follow(brick, usual_timer.aired([Airing(8h, 1h, 0.6)]), on_day(5, 1h))
  expect last_round(shut.readings) succeeds
  expect last_round(aired.readings) fails :too_little_history
}

// Returns readings every five minutes, with the heater on for some time from the third hour.
fn heated_once(heating: Duration, total: Duration) -> List<MinuteReading> {
  var home = Home(0, outdoor: 4.0)
  home.run(brick, 2h, is_on: false)
  home.run(brick, heating, is_on: true)
  home.run(brick, total - heating - 2h, is_on: false)
  home.readings
}

test "a fit needs exactly two days to train on, two hours of heating and a day to be judged on" {
  expect run_round(heated_once(2h, total: 48h), none) succeeds
  expect run_round(heated_once(2h, total: 48h - 5m), none) fails :too_little_history
  expect run_round(heated_once(2h - 5m, total: 48h), none) fails :too_little_heating
  expect judging_samples(brick, none, all_held_back(heated_once(2h, total: 24h))) succeeds
  expect judging_samples(
    brick,
    none,
    all_held_back(heated_once(2h, total: 24h - 5m)),
  ) fails :too_little_history
}

test "a stuck sensor gives no model" {
  stuck = Simulation {}.readings().map(reading => MinuteReading { ..reading, indoor: 20.0 })
  expect last_round(stuck) fails :no_fit
}

test "a model isn't judged on the scraps that open windows leave" {
  aired = all_held_back(Simulation { days: 2, airing_minutes: 800 }.readings())
  expect judging_samples(brick, each(none, brick), aired) fails :too_little_history
}

test "only a first model, or one that the old model agrees with, is refused for what it sets aside" {
  days = all_held_back(Simulation { days: 2, minutes_per_reading: 5, noise: 0.0 }.readings())
  too_snug = Model { ..brick, heat_loss: 0.01 }
  expect judging_samples(too_snug, none, days) fails :too_little_history
  expect judging_samples(too_snug, too_snug, days) fails :heating_unexplained
  expect judging_samples(too_snug, brick, days).all(sample => not sample.is_set_aside)
  expect judging_samples(brick, too_snug, days).all(sample => not sample.is_set_aside)
}

test "too little heating is told before unexplained heating, and that before too little time" {
  // The heater does nothing, and the days are too short to judge on.
  dead = Model { ..brick, heater_strength: 0.05 }
  heating = each(2h - 5m, 2h)
  var home = Home(0, outdoor: 4.0)
  home.run(brick, 2h, is_on: false)
  home.run(dead, heating, is_on: true)
  home.run(dead, 12h, is_on: false)

  days = all_held_back(home.readings)
  expect judging_samples(brick, none, days) fails :too_little_history
  if heating < 2h {
    expect judging_samples(brick, brick, days) fails :too_little_heating
  } else {
    expect judging_samples(brick, brick, days) fails :heating_unexplained
  }
}

test "a window that both models see is set aside, and the hours that just one overrates aren't" {
  var home = Home(0, outdoor: 11.0)
  home.follow(brick, Timetable([(6h, 9h)]).aired([Airing(15h, 30m, 0.6)]), on_day(3, 0h))
  overrated = Model { ..brick, heater_strength: 4.0 }
  (candidate, holder) = each((overrated, brick), (brick, overrated))
  for sample in judging_samples(candidate, holder, all_held_back(home.readings)) {
    since_opening = sample.reading.minute % minutes_per_day - 15 * 60
    if 0 <= since_opening <= 30 { expect sample.is_set_aside }
    if not (-30 <= since_opening <= 120) { expect not sample.is_set_aside }
  }
}
