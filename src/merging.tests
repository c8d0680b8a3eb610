fn heated(minute: Int, second: Second, heater: Power) -> SavedReading {
  SavedReading { minute, second, indoor: 20.0, outdoor: 5.0, heater }
}

fn heaters(readings: [SavedReading]) -> List<F64> {
  var merger = Merger()
  merger.add(readings)
  merger.merged.map(reading => F64(reading.heater))
}

test "a short burst of heating counts for just its seconds" {
  readings = [heated(0, 0, 0.0), heated(1, 10, 0.0), heated(1, 40, 1.0), heated(2, 0, 0.0)]
  expect heaters(readings) == [0.0, 0.5, 0.0]
}

test "heating that a full minute has no room for counts in the next" {
  readings = [heated(0, 0, 0.0), heated(1, 0, 1.0), heated(1, 15, 1.0), heated(2, 0, 0.0)]
  expect heaters(readings) == [0.0, 1.0, 0.25]
}

test "at the first minute and after a gap, the first reading tells the heat, and the rest count" {
  after_gap = [heated(91, 0, 0.0), heated(91, 30, 1.0), heated(92, 0, 0.0)]
  expect heaters(after_gap) == [0.0, 0.5]
  expect heaters([heated(0, 0, 1.0), heated(0, 45, 1.0)].list() + after_gap.list())
    == [1.0, 0.0, 0.5]
}

test "a burst that's too short to fill its minutes is still at full power" {
  var merger = Merger()
  merger.add([heated(0, 40, 0.0), heated(2, 10, 1.0), heated(5, 40, 0.0)])
  expect merger.merged.map(reading => F64(reading.heater)) == [0.0, 0.75, 0.0]
  expect merger.merged.map(reading => reading.is_at_full_power()) == [false, true, false]
}

test "a minute has the indoor temperature of its latest sound reading, and remembers a faulty one" {
  (first, second, indoor, hides_fault) = each(
    (20.0, 21.0, 21.0, false),
    (20.0, 85.0, 20.0, true),
    (85.0, 21.0, 21.0, true),
    (90.0, 85.0, 85.0, false),
  )
  var merger = Merger()
  merger.add([
    SavedReading { ..heated(0, 0, 0.0), indoor: first },
    SavedReading { ..heated(0, 30, 0.0), indoor: second },
  ])
  for_nights = NightMarks { hides_fault }
  expect merger.merged
    == [MinuteReading { minute: 0, indoor, outdoor: 5.0, heater: 0.0, for_nights }]
}
