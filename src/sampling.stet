// Says which minutes of a house's readings a model may be fitted on or scored on.
import ./readings { is_faulty, is_gap, MinuteReading }

// Every list of samples is in order of time, with at most one for each minute.
pub data Sample { reading: MinuteReading, is_set_aside: Bool = false }

// Returns the readings as samples, with nothing set aside.
pub fn samples_of(readings: [MinuteReading]) -> List<Sample> {
  readings.map(reading => Sample { reading })
}

// Only a usable sample is predicted, or has a prediction start from it. Any sample's heating adds
// to the heat that's on its way.
pub fn Sample.is_usable(self) -> Bool { not @is_set_aside and not is_faulty(@reading.indoor) }

// Returns the minutes that lead up to a sample, or 0 if they can't be used.
pub fn usable_minutes_before(samples: [Sample], at: Size) -> Int {
  require at < samples.size

  if at == 0 or not samples[at - 1].is_usable() or not samples[at].is_usable() { return 0 }
  minutes = samples[at].reading.minute - samples[at - 1].reading.minute
  if is_gap(minutes) { 0 } else { minutes }
}

pub fn usable_minutes(samples: [Sample]) -> Int {
  List.filled_by(samples.size, at => usable_minutes_before(samples, at)).sum()
}

// Returns how many minutes at full power the heating in the usable minutes comes to.
pub fn heating_minutes(samples: [Sample]) -> F64 {
  var total = 0.0
  for at, sample in samples {
    total += sample.reading.heater * F64(usable_minutes_before(samples, at))
  }

  total
}
