import ./simulation { brick }

fn night_with(factor: F64) -> Night { Night { ended: 0, predicted: 20.0, measured: 20.0, factor } }

fn factor_of(factors: [F64]) -> F64 {
  from_nights(factors.map(factor => night_with(factor))).factor
}

test "the factor is the median of the newest five nights, and 1 with under three" {
  expect factor_of([]) == 1.0 and factor_of([0.5, 0.5]) == 1.0
  expect factor_of([2.0, 0.5, 0.75]) == 0.75
  expect factor_of([2.0, 0.5, 0.75, 1.0]) == 0.875
  expect factor_of([2.0, 0.5, 0.75, 1.25, 1.5]) == 1.25
  expect factor_of([2.0, 0.5, 0.75, 1.25, 1.5, 2.0, 2.0]) == 1.25
}

test "the limits apply to the median, and not to each night" {
  expect factor_of([0.25, -3.0, 1.0]) == 0.4 and factor_of([3.0, 200.0, 1.0]) == 2.5
  expect factor_of([0.0, 0.0, 1.0, 1.0]) == 0.5
}

test "the newest five nights are listed as they are, even if they're too few to use" {
  counted = List.filled_by(each(0..=7), day => night_with(F64(day) - 2.0))
  expect from_nights(counted).nights == counted[..min(counted.size, 5)]
}

test "only the strength is calibrated, and it stays one that a fit may find" {
  (saved, factor, planned) = each((4.0, 0.5, 2.0), (0.1, 0.4, 0.05), (50.0, 2.5, 100.0))
  expect Calibration { factor, nights: [] }.applied_to(Model { ..brick, heater_strength: saved })
    == Model { ..brick, heater_strength: planned }
}
