// How far a fitted model may be from the true one.
import ./model { Model }

// The heat loss and the strength may each be out by `share`. The lag may be out by `lag_share` of
// itself and `lag_minutes` more, and isn't checked if it has no share.
pub table Tolerance      | share: F64 | lag_share: F64? | lag_minutes: F64 {
  two_percent_any_lag    | 0.02       | none            | 0.0
  five_percent           | 0.05       | 0.05            | 0.0
  five_percent_loose_lag | 0.05       | 0.1             | 2.0
  ten_percent            | 0.1        | 0.1             | 0.0
  ten_percent_loose_lag  | 0.1        | 0.1             | 2.0
  ten_percent_any_lag    | 0.1        | none            | 0.0
}

pub fn is_within(allowed: Tolerance, found: Model, truth: Model) -> Bool {
  lag_miss = (found.lag_minutes - truth.lag_minutes).abs()
  (found.heat_loss / truth.heat_loss - 1.0).abs() < allowed.share
    and (found.heater_strength / truth.heater_strength - 1.0).abs() < allowed.share
    and (allowed.lag_share is not some(share)
      or lag_miss < share * truth.lag_minutes + allowed.lag_minutes)
}
