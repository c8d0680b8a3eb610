import random
import ./simulation { Weather }

const house = Model { heat_loss: 0.1, heater_strength: 3.0, lag_minutes: 20.0 }
const midnight = Moment.from_seconds(20_000 * 86_400)

fn question(indoor: Celsius, target: Celsius, wake: Moment, outdoor: Celsius = 5.0) -> Question {
  points = [midnight, wake].map(at => forecast.Point { at, outdoor })
  Question { indoor, heater: 0.0, target, wake, forecast: points }
}

// Solves the model's equations on paper, for steady weather of 5 degrees.
fn exact_indoor(indoor: F64, hours: F64, heated_hours: F64) -> F64 {
  cooled = 5.0 + (indoor - 5.0) * (-0.1 * hours).exp()
  lost_to_lag = ((-0.1 * heated_hours).exp() - (-3.0 * heated_hours).exp()) / (3.0 - 0.1)
  cooled + 3.0 * ((1.0 - (-0.1 * heated_hours).exp()) / 0.1 - lost_to_lag)
}

test "the start agrees with the exact solution, to within two minutes" {
  wake = midnight + 7h
  :on_time(start, _) = plan(house, [], question(19.0, 21.0, wake), midnight) else panic("no start")
  hours = (wake - start).float_seconds() / 3600.0
  expect exact_indoor(19.0, 7.0, hours - 2.0 / 60.0) < 21.0
  expect exact_indoor(19.0, 7.0, hours + 2.0 / 60.0) > 21.0
}

test "a house that can't be warm in time starts at once" {
  answer = plan(house, [], question(12.0, 21.0, midnight + 61m), midnight + 10s)
  expect answer is :too_late(start, expected)
    and start == midnight + 1m
    and (expected - exact_indoor(12.0, 1.0, 1.0)).abs() < 0.05
}

test "a house that stays warm by itself isn't heated" {
  expect plan(house, [], question(22.0, 20.0, midnight + 7h, outdoor: 19.0), midnight)
    is :warm_enough(_)
}

test "heat that's still in the radiators counts" {
  cold = question(20.0, 20.0, midnight + 20m)
  expect plan(house, [], cold, midnight) is :too_late(_, _)
  expect plan(house, [], Question { ..cold, heater: 1.0 }, midnight) is :warm_enough(_)
}

test "a minute that's about to begin is skipped, even if people wake before the next" {
  soon = question(12.0, 21.0, midnight + 1m)
  expect plan(house, [], soon, midnight + 58s) == :too_late(midnight + 1m, 12.0)
  expect plan(house, [], soon, midnight + 59.5s) == :too_late(midnight + 2m, 12.0)
}

test "the wake time has to be in the next week" {
  expect plan(house, [], question(19.0, 21.0, midnight), midnight) fails :wake_passed
  expect plan(house, [], question(19.0, 21.0, midnight + 168h), midnight) succeeds
  expect plan(house, [], question(19.0, 21.0, midnight + 168h + 1s), midnight) fails :wake_too_far
}

test "the search finds the same start as trying every minute" (
  model: Model,
  indoor: Celsius,
  heater: Power,
  weather: List<Celsius>,
  share: u8,
) {
  outdoor = weather.flat_map(degrees => List<F64>.filled(5, degrees))
  tonight = Tonight { model, room: Room { unheated: indoor, heat: heater }, first: 100, outdoor }

  // The targets run from below the unheated temperature to above the highest that can be reached.
  (coldest, warmest) = (tonight.indoor_at_wake(tonight.wake()), tonight.indoor_at_wake(100))
  target = Celsius.of(coldest + (warmest - coldest) * (F64(share) - 20.5) / 200.0) else return
  starts = List.filled_by(outdoor.size + 1, offset => 100 + offset)
  latest = starts.last_where(start => tonight.indoor_at_wake(start) >= target)

  match tonight.latest_start(target, step: 1) {
    :warm_enough(_) => expect latest == tonight.wake()
    :on_time(start, _) => expect latest == units.minute_of(start)
    :too_late(_, _) => expect latest is none
  }
}

// The forecast begins before the question is asked, ends after the wake time, and is in any order.
test "a plan follows the forecast through a night of changing weather" (seed: u16) {
  var rng = random.new(seed)
  truth = simulation.any_house(edit rng)
  weather = Weather { from: midnight, hourly: List.filled_by(16, _ => 25.0 * rng.float() - 15.0) }
  var points = weather.forecast()
  rng.shuffle(edit points)

  earliest = midnight + 1m * (1 + rng.below(120))
  wake = earliest + 1m * (30 + rng.below(720))
  coldest = weather.indoor_at(wake, truth, 18.0, earliest, start: wake)
  warmest = weather.indoor_at(wake, truth, 18.0, earliest, start: earliest)
  target = each(coldest - 0.001, coldest + (warmest - coldest) * rng.float(), warmest + 0.001)

  asked = Question { indoor: 18.0, heater: 0.0, target, wake, forecast: points }
  match plan(truth, [], asked, earliest - 2s - 1s * rng.below(58)) {
    :warm_enough(expected) => expect target <= coldest and (expected - coldest).abs() < 1e-9
    :on_time(start, expected) => {
      reached = weather.indoor_at(wake, truth, 18.0, earliest, start)
      expect reached >= target and (expected - reached).abs() < 1e-9
      expect weather.indoor_at(wake, truth, 18.0, earliest, start + 1m) < target
    }
    :too_late(start, expected) => {
      expect target > warmest and start == earliest and (expected - warmest).abs() < 1e-9
    }
  }
}

// ## A thermostat's steps

// With no step, this house has to start between 5:46 and 5:59.
fn plan_in_steps(step_minutes: StepMinutes, now: Duration, wake: Duration = 7h) -> Plan {
  asked = Question { ..question(19.2, 20.0, midnight + wake), step_minutes }
  plan(house, [], asked, midnight + now)
}

test "a start is rounded down to a step, unless that step has passed or is about to" {
  expect plan_in_steps(1, 5h + 44m) is :on_time(start, _) and 5h + 45m < start - midnight < 6h
  expect plan_in_steps(15, 5h + 44m + 58s) is :on_time(start, _) and start == midnight + 5h + 45m

  now = each(5h + 44m + 59s, 5h + 45m, 5h + 46m)
  expect plan_in_steps(1, now) is :on_time(_, _)
  expect plan_in_steps(15, now) is :too_late(start, expected)
    and start == midnight + 6h
    and 19.5 < expected < 20.0
}

test "with no step left before the wake time, the house is expected to be as cold as with no heat" {
  wake = each(6h + 40m, 7h)
  expect plan_in_steps(60, now: 6h + 9m, wake) is :too_late(start, expected)
    and start == midnight + 7h
    and (expected - exact_indoor(19.2, (wake - 6h - 10m).float_seconds() / 3600.0, 0.0)).abs()
      < 0.01
}

// It may be asked at any second, and half of the nights are under an hour.
test "a stepped plan is the plain one rounded down, or else starts on the next step" (seed: u16) {
  var rng = random.new(seed)
  truth = simulation.any_house(edit rng)
  weather = Weather { from: midnight, hourly: List.filled_by(16, _ => 25.0 * rng.float() - 15.0) }
  earliest = midnight + 1m * (1 + rng.below(120))
  (now, wake) =
    (earliest - 2s - 1s * rng.below(58), earliest + 1m * rng.below([60, 720][rng.below(2)]))
  coldest = weather.indoor_at(wake, truth, 18.0, earliest, start: wake)
  warmest = weather.indoor_at(wake, truth, 18.0, earliest, start: earliest)
  target = coldest + (warmest - coldest + 0.001) * (1.2 * rng.float() - 0.1)

  asked = Question { indoor: 18.0, heater: 0.0, target, wake, forecast: weather.forecast() }
  plain = plan(truth, [], asked, now)
  for step_minutes in [1, 2, 3, 4, 5, 6, 10, 12, 15, 20, 30, 60] {
    (step, stepped_plan) =
      (1m * step_minutes, plan(truth, [], Question { ..asked, step_minutes }, now))
    if plain is :on_time(unrounded, _) | :too_late(unrounded, _) {
      rounded = unrounded.round_down(step)
      wanted = if rounded >= earliest { rounded } else { rounded + step }
      reached = weather.indoor_at(wake, truth, 18.0, earliest, wanted)
      expect (stepped_plan is :on_time(_, _)) == (plain is :on_time(_, _) and wanted == rounded)
      expect (stepped_plan is :on_time(_, _)) == (reached >= target)
      expect (stepped_plan is :on_time(start, expected) | :too_late(start, expected))
        and start == wanted
        and (expected - reached).abs() < 1e-9
      expect weather.indoor_at(wake, truth, 18.0, earliest, wanted + step) < target
    } else {
      expect stepped_plan == plain
    }
  }
}
