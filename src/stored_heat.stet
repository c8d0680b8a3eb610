// Works out the heat that's on its way, which a heater has given out and the room has yet to get.
import ./model { is_heat, Model }
import ./readings { is_gap, max_gap_minutes, MinuteReading }
import ./units { Minute, Power }

// After this many lags, two billionths of the heat are left, which is far too little to show.
const lags_remembered = 20

// The heat that's on its way as a gap ends is a guess. After this many lags, under 1% of it is
// left.
const lags_after_gap = 5.0

// What tells how much heat is on its way at the first of some samples.
pub type LeadIn =
  | after([MinuteReading])  // the readings before it, which each model follows through its own lag
  | heat(Power)             // the heat itself, where there are none and it has to be fitted

// Returns how much of full power is reaching the room at the first sample.
pub fn LeadIn.heat_at_first(self, model: Model, first: MinuteReading) -> F64 {
  match self {
    :after(earlier) => {
      oldest = oldest_remembered(model, first.minute)
      remembered = earlier[earlier.partition_point(reading => reading.minute < oldest)..]
      heat_at(model, remembered, first.heater, first.minute)
    }
    :heat(heat) => heat
  }
}

// Returns how much of full power is reaching the room at `now`, if the heater has been at `heater`
// since the newest reading. The readings have to be in order of time.
pub fn heat_at(model: Model, readings: [MinuteReading], heater: Power, now: Minute) -> F64 {
  // With no reading from the last 90 minutes, the heater is taken to have been steady.
  claim if readings.all(reading => reading.minute > now or reading.minute < now - 90) {
    identical(result, heater)
  }

  claim is_heat(result)

  past = readings.filter(reading => reading.minute <= now)
  first = past.first() else return heater
  var heat: F64 = first.heater
  for at in 1..past.size {
    invariant is_heat(heat)

    heat = heat_after(model, heat, past[at].heater, past[at].minute - past[at - 1].minute)
  }

  heat_after(model, heat, heater, now - past[past.size - 1].minute)
}

// As in `scoring.replay`, the heat has caught up with the heater by the end of a gap.
fn heat_after(model: Model, heat_before: F64, heater: Power, minutes: Int) -> F64 {
  if is_gap(minutes) { return heater }
  var heat = heat_before
  for _ in 0..minutes { heat = model.next_heat(heat, heater) }
  heat
}

// Whether old readings or a gap leave `heat_at` to a guess. The readings have to be in order of
// time.
pub fn is_heat_guessed(model: Model, readings: [MinuteReading], now: Minute) -> Bool {
  // It is exactly if no reading is from the last 90 minutes, or a gap ended in the last five lags.
  claim if is_in_order(readings) {
    result
      == (readings.all(reading => reading.minute > now or reading.minute < now - 90)
        or any at in 1..readings.size {
          readings[at].minute - readings[at - 1].minute > 90
            and readings[at].minute <= now
            and now - readings[at].minute < minutes_guessed_after_gap(model)
        })
  }

  past = readings[..readings.partition_point(reading => reading.minute <= now)]
  newest = past.last() else return true
  if is_gap(now - newest.minute) { return true }

  guessed_minutes = minutes_guessed_after_gap(model)
  for at in reverse 1..past.size {
    if now - past[at].minute >= guessed_minutes { break }
    if is_gap(past[at].minute - past[at - 1].minute) { return true }
  }

  false
}

fn minutes_guessed_after_gap(model: Model) -> Int {
  // It's five lags, rounded up to a minute. The range leaves room for a float's rounding.
  claim -1e-6 <= F64(result) - 5.0 * model.lag_minutes <= 1.000_001

  (lags_after_gap * model.lag_minutes).ceil().to_int() else panic("a lag is in range")
}

spec fn is_in_order(readings: [MinuteReading]) -> Bool {
  every later in 0..readings.size {
    every earlier in 0..later { readings[earlier].minute < readings[later].minute }
  }
}

// Readings from before this minute make no difference to `heat_at` that an answer could show.
pub fn oldest_remembered(model: Model, now: Minute) -> Minute {
  lag = model.lag_minutes.ceil().to_int() else panic("a lag is in range")
  now - lags_remembered * lag - max_gap_minutes
}
