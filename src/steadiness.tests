import ./readings { MinuteReading }

// Two days by the minute, in which the temperature is `spread` above and below 20 in turn.
fn two_days(spread: F64, minutes_off: Int) -> List<Sample> {
  List.filled_by(2 * 1440, minute => Sample {
    reading: MinuteReading {
      minute,
      indoor: if minute / 60 % 2 == 0 { 20.0 + spread } else { 20.0 - spread },
      outdoor: 4.0,
      heater: if 1 <= minute <= minutes_off { 0.0 } else { 1.0 },
    },
  })
}

test "the temperature has to vary by twice the error, or by half a degree" {
  (error, needed) = each((0.0, 0.01), (0.1, 0.21), (0.3, 0.5), (5.0, 0.5))
  expect is_too_steady(two_days(needed - 0.001, minutes_off: 600), error)
  expect not is_too_steady(two_days(needed + 0.001, minutes_off: 600), error)
}

test "a heater has to stop for over a quarter of an hour" {
  expect is_too_steady(two_days(1.0, minutes_off: each(0, 15)), 0.0)
  expect not is_too_steady(two_days(1.0, minutes_off: 16), 0.0)
}

test "a faulty reading isn't a change" {
  var samples = two_days(0.0, minutes_off: 600)
  samples[1000].reading.indoor = 85.0
  expect is_too_steady(samples, 0.0)
}

test "changes that are set aside don't count" {
  var aired = two_days(0.0, minutes_off: 600), stopped = two_days(1.0, minutes_off: 600)
  for edit sample in aired[1000..1200] {
    sample.reading.indoor = 10.0
    sample.is_set_aside = true
  }

  for edit sample in stopped[..=600] { sample.is_set_aside = true }
  expect is_too_steady(aired, 0.0) and is_too_steady(stopped, 0.0)
}
