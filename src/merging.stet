// Turns a house's readings, which are dated to the second, into the one for each minute that fits
// and starts use.
import ./history { max_gap_minutes }
import ./readings { full_power, is_faulty, MinuteReading, NightMarks, SavedReading }

// A model steps in whole minutes, but the time from one minute's latest reading to the next's may
// be up to 59 seconds more or less. An average `heater` would lose or double the heating in those
// seconds, so what doesn't fit in one minute is carried on to the next that it does fit in.
pub type Merger {
  pub readonly merged: List<MinuteReading> = [],
  previous: Previous? = none,
  carried: F64 = 0.0,  // seconds at full power, and negative if they were counted early
}

// The latest reading of the minute before, and the range of that minute's `heater` values.
data Previous { latest: SavedReading, lowest: F64, highest: F64 }

pub fn Merger.new() -> Merger { Merger {} }

// The readings have to be in order of time, and in later minutes than any that were added before.
pub fn Merger.add(edit self, readings: [SavedReading]) {
  for of_minute in readings.chunks_by(reading => reading.minute) { @add_minute(of_minute) }
}

fn Merger.add_minute(edit self, readings: [SavedReading]) {
  (first, latest) = (readings[0], readings[readings.size - 1])

  // `surplus` is the heating that whole minutes at the first reading's `heater` would leave out.
  var lowest: F64 = first.heater, highest: F64 = first.heater, surplus = 0.0
  for at in 1..readings.size {
    surplus += heating_between(readings[at - 1], readings[at])
    lowest = min(lowest, readings[at].heater)
    highest = max(highest, readings[at].heater)
  }

  // After a gap, `heater` tells the heat that's on its way, and no heating before it is counted.
  var heater = first.heater
  if @previous is some(previous) and first.minute - previous.latest.minute <= max_gap_minutes {
    seconds = F64(60 * (first.minute - previous.latest.minute))
    surplus += @carried + first.heater * F64(Int(first.second) - previous.latest.second)

    // Staying within what was reported keeps a steady heater steady, however it's sampled.
    heater = (first.heater + surplus / seconds).clamp(
      min(lowest, previous.lowest),
      max(highest, previous.highest),
    )
    surplus -= (heater - first.heater) * seconds
  }

  @carried = surplus
  @previous = Previous { latest, lowest, highest }
  sound = readings.last_where(reading => not is_faulty(reading.indoor))
  @merged.push(MinuteReading {
    minute: latest.minute,
    indoor: sound?.indoor else latest.indoor,
    outdoor: latest.outdoor,
    heater,
    for_nights: NightMarks {
      is_short_burst: heater < full_power <= lowest,
      hides_fault: sound is not none and readings.any(reading => is_faulty(reading.indoor)),
    },
  })
}

// In seconds at full power.
fn heating_between(from: SavedReading, to: SavedReading) -> F64 {
  to.heater * F64(to.seconds_since_1970() - from.seconds_since_1970())
}
