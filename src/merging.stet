// Turns a house's readings, which are dated to the second, into the one for each minute that fits
// and starts use.
import ./readings { full_power, is_faulty, is_gap, MinuteReading, NightMarks, SavedReading }
import ./units { Celsius, Power, Second }

// A model steps in whole minutes, but the time from one minute's latest reading to the next's may
// be up to 59 seconds more or less. An average `heater` would lose or double the heating in those
// seconds, so what doesn't fit in one minute is carried on to the next that it does fit in.
pub type Merger {
  pub readonly merged: List<MinuteReading> = [],
  previous: Heating? = none,  // of the newest merged minute
  carried: F64 = 0.0,         // seconds at full power, and negative if they were counted early
}

pub fn Merger.new() -> Merger { Merger {} }

// The readings have to be in order of time, and in later minutes than any that were added before.
pub fn Merger.add(edit self, readings: [SavedReading]) {
  for of_minute in readings.chunks_by(reading => reading.minute) { @add_minute(of_minute) }
}

fn Merger.add_minute(edit self, readings: [SavedReading]) {
  latest = readings[readings.size - 1]
  heating = Heating(readings)
  heater = @count_heating(heating)
  (indoor, hides_fault) = pick_indoor(readings)
  is_short_burst = heater < full_power <= heating.lowest
  @merged.push(MinuteReading {
    minute: latest.minute,
    indoor,
    outdoor: latest.outdoor,
    heater,
    for_nights: NightMarks { is_short_burst, hides_fault },
  })
}

// Returns the latest sound temperature, and whether it hides a faulty one. If none is sound, the
// minute is faulty too.
fn pick_indoor(readings: [SavedReading]) -> (Celsius, Bool) {
  sound = readings.last_where(reading => not is_faulty(reading.indoor))
    else return (readings[readings.size - 1].indoor, false)
  (sound.indoor, readings.any(reading => is_faulty(reading.indoor)))
}

// What one minute's readings say of the heater.
data Heating {
  first: SavedReading,
  latest_second: Second,
  after_first: F64,  // seconds at full power, from the first reading to the latest
  lowest: F64,       // of their `heater` values
  highest: F64,
}

fn Heating.new(readings: [SavedReading]) -> Heating {
  first = readings[0]
  var lowest: F64 = first.heater, highest: F64 = first.heater, after_first = 0.0
  for at in 1..readings.size {
    (from, to) = (readings[at - 1], readings[at])
    after_first += to.heater * F64(to.seconds_since_1970() - from.seconds_since_1970())
    lowest = min(lowest, to.heater)
    highest = max(highest, to.heater)
  }

  Heating { first, latest_second: readings[readings.size - 1].second, after_first, lowest, highest }
}

// Returns the minute's `heater`, and carries on the heating that it has no room for.
fn Merger.count_heating(edit self, heating: Heating) -> Power {
  first = heating.first
  before = replace(edit @previous, heating)

  // After a gap, `heater` tells the heat that's on its way, and no heating before it is counted.
  if before is not some(previous) or is_gap(first.minute - previous.first.minute) {
    @carried = heating.after_first
    return first.heater
  }

  // Whole minutes at the first reading's `heater` would leave three things uncounted: the heating
  // after that reading, what earlier minutes have carried, and the seconds by which that reading
  // covers more or less than those minutes. This is their sum, in seconds at full power.
  extra_seconds = F64(Int(first.second) - previous.latest_second)
  uncounted = heating.after_first + (@carried + first.heater * extra_seconds)

  // Staying within what was reported keeps a steady heater steady, however it's sampled.
  seconds = F64(60 * (first.minute - previous.first.minute))
  heater = (first.heater + uncounted / seconds).clamp(
    min(heating.lowest, previous.lowest),
    max(heating.highest, previous.highest),
  )

  @carried = uncounted - (heater - first.heater) * seconds
  heater
}
