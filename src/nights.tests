import random
import ./simulation { brick, Home, on_day, usual_timer }
import ./units { Power }

// Its heater has no lag, so an hour at full power adds nearly 6 degrees.
const quick = Model { heat_loss: 0.002, heater_strength: 6.0, lag_minutes: 1.0 }

fn heated(minute: Minute, heater: Power) -> MinuteReading {
  MinuteReading { minute, indoor: 20.0, outdoor: 20.0, heater }
}

test "the times are whole days before the wake time, and now may be one of them" {
  (now, latest) = each((4999, 3560), (3560, 3560), (3559, 2120), (-5000, -5080), (5000, 3560))
  expect wake_times(now, wake: 5000) == List.filled_by(7, day => latest - day * 1440)
}

test notice {
  100, 100 => 60
  100, 161 => 61
  100, 819 => 719
  100, 821 => 720
}

// Returns the minute at which the longest run in the six hours up to minute 1,000 ends.
fn run_end(heaters: [(Int, F64)]) -> Minute? {
  readings = heaters.map(((minute, heater)) => heated(minute, heater))
  end_of_longest_run(readings, 1000).map(at => readings[at].minute)
}

test "a run is measured in minutes, and the later one wins a tie" {
  expect run_end([(700, 0.0), (721, 1.0), (730, 0.0), (740, 1.0), (750, 1.0)]) == 721
  expect run_end([(700, 0.0), (720, 1.0), (730, 0.0), (740, 1.0), (750, 1.0)]) == 750
  expect run_end([(700, 0.0), (720, 0.95), (730, 0.949), (740, 1.0)]) == 720
  expect run_end([(700, 0.0), (720, 0.949)]) is none
}

test "a run has only the readings of the six hours, but the first lasts since the one before" {
  expect run_end([(630, 1.0), (640, 1.0), (1001, 1.0)]) is none
  expect run_end([(990, 0.0), (1000, 1.0), (1001, 1.0)]) == 1000
  expect run_end([(600, 0.0), (640, 1.0), (641, 1.0), (650, 0.0), (660, 1.0)]) == 660
  expect run_end([(600, 0.0), (641, 1.0), (650, 0.0), (660, 1.0)]) == 641
  expect run_end([(700, 1.0), (710, 0.0), (711, 1.0)]) == 711
}

fn counts(minutes: [Int], notice_minutes: Int, model: Model = quick) -> Bool {
  night_ending(model, minutes.map(minute => heated(minute, 1.0)), notice_minutes) is not none
}

test "a night needs a beginning, and no gap after it" {
  expect counts([0, 60], 60) and not counts([1, 60], 60)
  expect counts([0, 90, 100], 60) and not counts([0, 91, 100], 60)
  expect counts([0, 200, 210, 270], 60) and not counts([0, 200, 210, 270], 71)
}

test "a night doesn't count if a gap ends at its beginning, or under five lags before it" {
  expect counts([0, 90, 150], 60) and not counts([0, 91, 151], 60)
  expect counts([0, 200, 205, 265], 60) and not counts([0, 200, 204, 264], 60)

  // The lag isn't rounded, and it's the newest gap that matters.
  slower = Model { ..quick, lag_minutes: 2.1 }
  expect counts([0, 200, 211, 271], 60, slower) and not counts([0, 200, 210, 270], 60, slower)
  expect not counts([0, 200, 400, 405, 410, 470], 60, slower)
}

test "a night needs a degree from the model's heat, whatever was measured" {
  readings = [heated(0, 1.0), MinuteReading { ..heated(60, 1.0), indoor: each(15.0, 20.0, 25.0) }]
  expect night_ending(Model { ..quick, heater_strength: 1.0 }, readings, 60) is none
  expect night_ending(Model { ..quick, heater_strength: 1.01 }, readings, 60) is some(night)
    and (night.factor - (night.measured - 20.0) / 1.009).abs() < 0.001
}

// Its heater is stronger or weaker than the model's, and may still be warm as a night begins.
test "each night shows how a home's heater compares with its model's" (seed: u16) {
  var rng = random.new(seed), home = Home(0, outdoor: 4.0, swing: 4.0)
  model = simulation.any_house(edit rng)
  factor = 0.2 + 1.8 * rng.float()
  truth = Model { ..model, heater_strength: model.heater_strength * factor }
  home.follow(truth, usual_timer, on_day(10, 0h))

  found = recent(model, home.readings, home.minute, wake: home.minute + 600)
  expect found.all(night => (night.factor - factor).abs() < 0.012)
  if model.lag_minutes < 100.0 { expect found.size == 7 }
}

test "a week of nights is searched, newest first" {
  var home = Home(0, outdoor: 4.0)
  home.follow(brick, usual_timer, on_day(10, 22h))
  expect recent(brick, home.readings, home.minute, on_day(11, 11h)).map(night => night.ended)
    == List.filled_by(7, day => on_day(10 - day, 10h))
  expect recent(brick, [], home.minute, on_day(11, 11h)).is_empty()
}
