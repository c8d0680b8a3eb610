import ./readings { MinuteReading }
import ./sampling { samples_of, usable_minutes }
import ./simulation { brick, cabin, Simulation }
import ./units { Celsius }

// With the heater off and no difference from outdoors, any model predicts no change.
fn still(minute: Int, degrees: Celsius, is_set_aside: Bool = false) -> Sample {
  Sample {
    reading: MinuteReading { minute, indoor: degrees, outdoor: 10.0, heater: 0.0 },
    is_set_aside,
  }
}

test "the error is the root mean square of the misses" {
  expect error(brick, :after([]), [still(0, 10.0), still(10, 11.0), still(20, 3.0)]) == 5.0
}

test "nothing is predicted across a gap, or to or from a sample that's set aside" {
  expect error(brick, :after([]), []) is none
  expect error(brick, :after([]), [still(0, 10.0), still(90, 12.0)]) == 2.0
  expect error(brick, :after([]), [still(0, 10.0), still(91, 12.0)]) is none

  samples = [still(0, 30.0), still(10, 50.0, true), still(20, 10.0), still(35, 13.0)]
  expect error(brick, :after([]), samples) == 3.0
  expect usable_minutes(samples) == 15
}

test "nothing is predicted to or from a reading that's over 60 degrees" {
  expect error(brick, :after([]), [still(0, 10.0), still(10, 60.0)]) == 50.0

  samples = [still(0, 30.0), still(10, 60.01), still(20, 10.0), still(35, 13.0)]
  expect error(brick, :after([]), samples) == 3.0
  expect usable_minutes(samples) == 15
}

test "a prediction runs for four hours before it sees another measurement" {
  samples = List.filled_by(6, hour => still(hour * 60, if hour == 0 { 10.0 } else { 20.0 }))
  var predicted = List<F64>()
  replay(brick, :after([]), samples, horizon_minutes, (_, room) => predicted.push(room.indoor()))
  expect predicted[..4] == [10.0, 10.0, 10.0, 10.0] and predicted[4] > 19.0
}

test "the true model misses by little more than the sensor's noise, and a wrong one by far more" {
  samples = samples_of(Simulation {}.readings())
  expect error(brick, :after([]), samples) is some(degrees) and degrees < 0.08
  expect error(cabin, :after([]), samples) is some(degrees) and degrees > 0.5
}
