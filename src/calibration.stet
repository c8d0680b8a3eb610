// Corrects a model's heater strength for one start, by how the last few nights went.
import ./model { max_strength, min_strength, Model }
import ./nights { Night, NightFactor }

const most_nights = 5
const fewest_nights = 3
const min_factor = 0.4
const max_factor = 2.5

// What a start multiplies the model's strength by.
pub type Factor = F64 where min_factor <= it <= max_factor

// `nights` are the ones that were used, newest first.
pub data Calibration { factor: Factor, nights: List<Night> }

// `counted` are the nights that count, newest first.
pub fn from_nights(counted: [Night]) -> Calibration {
  claim identical(result.nights, counted[..min(counted.size, 5)])
  claim if counted.size < 3 { result.factor == 1.0 }

  // Apart from its limits, it's a median, with at least half of those nights on each side.
  claim if counted.size >= 3 {
    (result.factor == 0.4 or 2 * count_at_least(result.nights, result.factor) >= result.nights.size)
      and (result.factor == 2.5
        or 2 * count_at_most(result.nights, result.factor) >= result.nights.size)
  }

  // **One odd night** can't take the factor outside the range of the others, since there are always
  // two nights that reach it from each side. Only the factor's own limits can.
  claim if counted.size >= 3 {
    (result.factor == 0.4 or count_at_least(result.nights, result.factor) >= 2)
      and (result.factor == 2.5 or count_at_most(result.nights, result.factor) >= 2)
  }

  used = counted.first_items(most_nights)
  factor = if used.size < fewest_nights { 1.0 } else { median(used) }
  Calibration { factor: factor.clamp(min_factor, max_factor), nights: used }
}

fn median(used: [Night]) -> F64 {
  require fewest_nights <= used.size <= most_nights

  // At least half of the nights are on each side of it.
  claim 2 * count_at_least(used, result) >= used.size
  claim 2 * count_at_most(used, result) >= used.size

  in_order = used.sorted_by(night => night.factor)
  (low, high) = (in_order[(used.size - 1) / 2], in_order[used.size / 2])
  middle = mean(low.factor, high.factor)
  prove every at in 0..used.size {
    if at >= used.size / 2 { in_order[at].factor + 1e-8 >= middle }
  }

  prove every at in 0..used.size {
    if at <= (used.size - 1) / 2 { in_order[at].factor - 1e-8 <= middle }
  }

  prove 2 * count_at_least(in_order, middle) >= used.size by { cases used.size }
  prove 2 * count_at_most(in_order, middle) >= used.size by { cases used.size }
  middle
}

fn mean(low: NightFactor, high: NightFactor) -> F64 {
  claim every other: NightFactor {
    if low <= high <= other { other + 1e-8 >= result }
  }

  claim every other: NightFactor {
    if other <= low <= high { other - 1e-8 <= result }
  }

  (low + high) / 2.0
}

// These two allow for the rounding of a mean.
spec fn count_at_least(used: [Night], factor: F64) -> Int {
  used.count(night => night.factor + 1e-8 >= factor)
}

spec fn count_at_most(used: [Night], factor: F64) -> Int {
  used.count(night => night.factor - 1e-8 <= factor)
}

// Returns the model that a calibrated start is planned with.
pub fn Calibration.applied_to(self, saved: Model) -> Model {
  // Only the strength changes. It's multiplied by the factor, as far as a fit could have found.
  claim identical((result.heat_loss, result.lag_minutes), (saved.heat_loss, saved.lag_minutes))
  spec wanted = saved.heater_strength * @factor
  claim result.heater_strength
    == if wanted < 0.05 { 0.05 } else if wanted > 100.0 { 100.0 } else { wanted }

  strength = saved.heater_strength * @factor
  Model { ..saved, heater_strength: strength.clamp(min_strength, max_strength) }
}
