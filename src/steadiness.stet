// Tells when too little changes in a history to learn a house from it. A house that's held at one
// temperature shows how much heating it needs, but not how fast it warms or cools. A heater that
// never changes shows no lag. Very different models then predict the readings about equally well,
// so the sensor's noise picks one, and its small error gives no warning.
import ./sampling { Sample }

// Two degrees of setback have about twice this spread. Any more is enough, however large the error.
const ample_spread = 0.5

// A smaller spread has to stand out from what the model misses by, and from a sensor's last digit.
const min_multiple_of_error = 2.0
const last_digit = 0.01

// The heater has to depart from its average by this many minutes at full power, as it does if it's
// always on but for a quarter of an hour.
const min_switching_minutes = 30.0

// `error` is that of the model that was fitted to the samples, which must have usable minutes.
pub fn is_too_steady(samples: [Sample], error: F64) -> Bool {
  indoor_spread(samples) < min(ample_spread, min_multiple_of_error * error + last_digit)
    or switching_minutes(samples) < min_switching_minutes
}

// Returns the standard deviation of the indoor temperature.
fn indoor_spread(samples: [Sample]) -> F64 {
  indoor = samples.filter(sample => sample.is_usable()).map(sample => sample.reading.indoor)
  average = indoor.sum(degrees => F64(degrees)) / F64(indoor.size)
  (indoor.sum(degrees => (degrees - average).powi(2)) / F64(indoor.size)).sqrt()
}

fn switching_minutes(samples: [Sample]) -> F64 {
  average = sampling.heating_minutes(samples) / F64(sampling.usable_minutes(samples))
  var total = 0.0
  for at, sample in samples {
    minutes = sampling.usable_minutes_before(samples, at)
    total += (sample.reading.heater - average).abs() * F64(minutes)
  }

  total
}
