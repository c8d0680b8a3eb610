// Runs a model over a house's past readings, to see how well it would have predicted them, and what
// heat they've left on its way.
import ./model { is_heat, Model, Room }
import ./readings { is_faulty, is_gap, max_gap_minutes, MinuteReading }
import ./units { Minute, Power }

// Models are fitted and judged on predictions up to this far ahead, which is a long preheat. Much
// shorter ones would mostly measure the sensor's noise.
pub const horizon_minutes = 240

// After this many lags, two billionths of the heat are left, which is far too little to show.
const lags_remembered = 20

// The heat that's on its way as a gap ends is a guess. After this many lags, under 1% of it is
// left.
const lags_after_gap = 5.0

// Every list of samples is in order of time, with at most one for each minute.
pub data Sample { reading: MinuteReading, is_set_aside: Bool = false }

// Returns the readings as samples, with nothing set aside.
pub fn samples_of(readings: [MinuteReading]) -> List<Sample> {
  readings.map(reading => Sample { reading })
}

// Only a usable sample is predicted, or has a prediction start from it. Any sample's heating adds
// to the heat that's on its way.
pub fn Sample.is_usable(self) -> Bool { not @is_set_aside and not is_faulty(@reading.indoor) }

// What tells how much heat is on its way at the first of some samples.
pub type LeadIn =
  | after([MinuteReading])  // the readings before it, which each model follows through its own lag
  | heat(Power)             // the heat itself, where there are none and it has to be fitted

// Returns the minutes that lead up to a sample, or 0 if they can't be used.
pub fn usable_minutes_before(samples: [Sample], at: Size) -> Int {
  require at < samples.size

  if at == 0 or not samples[at - 1].is_usable() or not samples[at].is_usable() { return 0 }
  minutes = samples[at].reading.minute - samples[at - 1].reading.minute
  if is_gap(minutes) { 0 } else { minutes }
}

pub fn usable_minutes(samples: [Sample]) -> Int {
  List.filled_by(samples.size, at => usable_minutes_before(samples, at)).sum()
}

// Returns how many minutes at full power the heating in the usable minutes comes to.
pub fn heating_minutes(samples: [Sample]) -> F64 {
  var total = 0.0
  for at, sample in samples {
    total += sample.reading.heater * F64(usable_minutes_before(samples, at))
  }

  total
}

// Calls `visit` with the position and the prediction of each sample that has usable minutes before
// it. The prediction starts again from a measured temperature whenever it has run for `horizon`.
pub fn replay(
  model: Model,
  lead_in: LeadIn,
  samples: [Sample],
  horizon: Int,
  visit: fn(Size, Room),
) {
  first = samples.first() else return
  var room = Room {
    unheated: first.reading.indoor,
    heat: lead_in.heat_at_first(model, first.reading),
  }

  var started = first.reading.minute
  for at in 1..samples.size {
    (from, to) = (samples[at - 1].reading, samples[at].reading)
    minutes = to.minute - from.minute
    if is_gap(minutes) {
      room.heat = to.heater
    } else {
      outdoor = (from.outdoor + to.outdoor) / 2.0
      for _ in 0..minutes { model.step(edit room, outdoor, to.heater) }
    }

    is_usable = usable_minutes_before(samples, at) > 0
    if is_usable { visit(at, room) }
    if not is_usable or to.minute - started >= horizon {
      // Over a summer, the heat would fade into subnormal floats, which are very slow.
      room = Room { unheated: to.indoor, heat: if room.heat < 1e-12 { 0.0 } else { room.heat } }
      started = to.minute
    }
  }
}

// Returns how much of full power is reaching the room at the first sample.
fn LeadIn.heat_at_first(self, model: Model, first: MinuteReading) -> F64 {
  match self {
    :after(earlier) => {
      oldest = oldest_remembered(model, first.minute)
      remembered = earlier[earlier.partition_point(reading => reading.minute < oldest)..]
      heat_at(model, remembered, first.heater, first.minute)
    }
    :heat(heat) => heat
  }
}

// Returns the root mean square of the model's misses in degrees, or none if it has nothing to
// predict.
pub fn error(model: Model, lead_in: LeadIn, samples: [Sample]) -> F64? {
  var squares = 0.0, count = 0
  replay(model, lead_in, samples, horizon_minutes, (at, room) => {
    squares += (samples[at].reading.indoor - room.indoor()).powi(2)
    count += 1
  })

  if count == 0 { none } else { (squares / F64(count)).sqrt() }
}

// Returns how much of full power is reaching the room at `now`, if the heater has been at `heater`
// since the newest reading. The readings have to be in order of time.
pub fn heat_at(model: Model, readings: [MinuteReading], heater: Power, now: Minute) -> F64 {
  // With no reading from the last 90 minutes, the heater is taken to have been steady.
  claim if readings.all(reading => reading.minute > now or reading.minute < now - 90) {
    identical(result, heater)
  }

  claim is_heat(result)

  past = readings.filter(reading => reading.minute <= now)
  first = past.first() else return heater
  var heat: F64 = first.heater
  for at in 1..past.size {
    invariant is_heat(heat)

    heat = heat_after(model, heat, past[at].heater, past[at].minute - past[at - 1].minute)
  }

  heat_after(model, heat, heater, now - past[past.size - 1].minute)
}

// As in `replay`, the heat has caught up with the heater by the end of a gap.
fn heat_after(model: Model, heat_before: F64, heater: Power, minutes: Int) -> F64 {
  if is_gap(minutes) { return heater }
  var heat = heat_before
  for _ in 0..minutes { heat = model.next_heat(heat, heater) }
  heat
}

// Whether old readings or a gap leave `heat_at` to a guess. The readings have to be in order of
// time.
pub fn is_heat_guessed(model: Model, readings: [MinuteReading], now: Minute) -> Bool {
  // It is exactly if no reading is from the last 90 minutes, or a gap ended in the last five lags.
  claim if is_in_order(readings) {
    result
      == (readings.all(reading => reading.minute > now or reading.minute < now - 90)
        or any at in 1..readings.size {
          readings[at].minute - readings[at - 1].minute > 90
            and readings[at].minute <= now
            and now - readings[at].minute < minutes_guessed_after_gap(model)
        })
  }

  past = readings[..readings.partition_point(reading => reading.minute <= now)]
  newest = past.last() else return true
  if is_gap(now - newest.minute) { return true }

  guessed_minutes = minutes_guessed_after_gap(model)
  for at in reverse 1..past.size {
    if now - past[at].minute >= guessed_minutes { break }
    if is_gap(past[at].minute - past[at - 1].minute) { return true }
  }

  false
}

fn minutes_guessed_after_gap(model: Model) -> Int {
  // It's five lags, rounded up to a minute. The range leaves room for a float's rounding.
  claim -1e-6 <= F64(result) - 5.0 * model.lag_minutes <= 1.000_001

  (lags_after_gap * model.lag_minutes).ceil().to_int() else panic("a lag is in range")
}

spec fn is_in_order(readings: [MinuteReading]) -> Bool {
  every later in 0..readings.size {
    every earlier in 0..later { readings[earlier].minute < readings[later].minute }
  }
}

// Readings from before this minute make no difference to `heat_at` that an answer could show.
pub fn oldest_remembered(model: Model, now: Minute) -> Minute {
  lag = model.lag_minutes.ceil().to_int() else panic("a lag is in range")
  now - lags_remembered * lag - max_gap_minutes
}
