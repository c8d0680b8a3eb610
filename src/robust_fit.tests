import ./readings { MinuteReading }
import ./sampling { samples_of }
import ./simulation { Airing, brick, Home, on_day, radiators, Simulation, underfloor, usual_timer }
import ./tolerance { is_within }

fn fit(readings: [MinuteReading], rival: Model? = none) -> Fit? {
  samples = samples_of(readings)
  better_than(rival.map(model => Fit { model, first_heat: 0.0 }), samples)
}

test "a house is found with its windows still in, though they're open for most of a heating" {
  truth = each(brick, radiators, underfloor)
  var home = Home(0, outdoor: 4.0)
  airing = Airing(each(6h, 7h, 12h), 3h, each(0.1, 0.6))
  home.follow(truth, usual_timer.aired([airing]), on_day(4, 0h))
  expect fit(home.readings) is some(found)
    and is_within(:five_percent_loose_lag, found.model, truth)
}

test "the sun isn't taken for part of the heater" {
  var home = Home(0, outdoor: 4.0, sun: each(0.5, 1.0))
  home.follow(brick, usual_timer, on_day(4, 0h))
  expect fit(home.readings) is some(found)
    and is_within(:five_percent_loose_lag, found.model, brick)
}

test "a drafty house that a thermostat holds steady isn't taken for one that never cools" {
  truth = Model { heat_loss: 0.5, heater_strength: 23.0, lag_minutes: 10.0 }
  house = Simulation { truth, minutes_per_reading: 5, noise: 0.0, airing_minutes: 180 }
  expect fit(house.readings()) is some(found)
    and is_within(:five_percent_loose_lag, found.model, truth)
}

test "the heat at the first reading is found, and it does no harm if a gap hides it" {
  var home = Home(0, outdoor: 4.0)
  home.follow(radiators, usual_timer, on_day(4, 0h))
  readings = home.readings.filter(reading => reading.minute >= on_day(1, 10h + 5m))
  expect fit(readings) is some(found) and (found.first_heat - 0.897).abs() < 0.02

  later = readings.filter(reading => reading.minute >= on_day(2, 5h))
  expect fit(readings[..1] + later) is some(gapped)
    and is_within(:five_percent_loose_lag, gapped.model, radiators)
}

test "nothing beats the true house, however noisy or coarse the sensor is" {
  truth = each(brick, underfloor)
  (noise, step) = each((0.05, 0.01), (0.3, 0.01), (0.0, 0.1), (0.0, 0.5), (0.0, 1.0))
  var readings = Simulation { truth, noise, days: 4 }.readings()
  for edit reading in readings { reading.indoor = (reading.indoor / step).round() * step }
  expect fit(readings, rival: truth) is none
}

test "there's no model if the heater never ran, or the sensor is stuck" {
  expect fit([]) is none
  expect fit(Simulation { days: 2, has_heating: false }.readings()) is none

  stuck =
    Simulation { days: 2 }.readings().map(reading => MinuteReading { ..reading, indoor: 20.0 })
  expect fit(stuck) is none
}
