// Starts that are planned with the heater strength that recent nights show.
import json
import server/scenarios { power_loss, start }
import ../main { with_server }
import ../model { Model }
import ../readings { SentReading }
import ../simulation { Airing, Home, on_day, Timetable }
import ../units
import ./gateway { history_call, learn, model_of, send, StartRequest, upload }
import ./homes {
  day_at, early_timer, first_midnight, fitted_home, halved, reach_evening, silenced, turned_up,
}
import ./replies {
  factor_in, field, has_factors, has_nights, is_about, is_near, nights_in, number, start_in,
  starts_near,
}

with scenarios

test "a house that doesn't change has a factor of 1, and the same start as ever" {
  with_server(() => {
    var home = fitted_home()
    reach_evening(edit home, turned_up, day: 20)
    question = StartRequest.after(home.sent(), target: 20.0, wake: day_at(21, 7h))
    answer = question.calibrated().ask()
    expect has_factors(answer, 1.0, [1.0; 5]) and has_nights(answer, [20, 19, 18, 17, 16], 7h)
    expect nights_in(answer).all(it => is_near(it.predicted, 24.6) and is_near(it.measured, 24.6))

    plain = question.ask()
    expect starts_near(answer, day_at(21, 6h + 16m)) and start_in(answer) == start_in(plain)
    expect not plain.contains("calibration")
    expect StartRequest { ..question, calibrate: false }.ask() == plain
    not_a_bool = question.calibrated().line().replace(`"calibrate":true`, `"calibrate":1`)
    expect field(send("a", not_a_bool), "code") == "bad_request"
  })
}

test "a halved heater counts on its third morning, and the saved model stays as it was" {
  with_server(() => {
    var home = fitted_home()
    reach_evening(edit home, halved, day: 16)
    too_soon = StartRequest.after(home.sent(), target: 20.0, wake: day_at(17, 7h))
    expect has_factors(too_soon.calibrated().ask(), 1.0, [0.5, 0.5, 1.0, 1.0, 1.0])

    reach_evening(edit home, halved, day: 17)
    wake = day_at(18, 7h)
    question = StartRequest.after(home.sent(), target: 20.0, wake)
    (model, plain) = (model_of("elm"), question.ask())
    answer = question.calibrated().ask()
    expect has_factors(answer, 0.5, [0.5, 0.5, 0.5, 1.0, 1.0])
    expect starts_near(answer, day_at(18, 3h + 16m))
    expect is_near(home.indoor_at(wake, halved, start_in(answer)), 20.0)
    newest = nights_in(answer)[0]
    expect is_near(newest.predicted, 20.3) and is_near(newest.measured, 17.23)

    expect model.version == 1 and (model.heater_strength - 4.0).abs() < 0.01
    expect answer.contains(json.encode(model)) and model_of("elm") == model
    expect question.ask() == plain
    expect starts_near(plain, day_at(18, 5h))
    expect is_near(home.indoor_at(wake, halved, start_in(plain)), 16.9)
  })
}

test "a calibrated start is refused just as a plain one is" {
  with_server(() => {
    home = fitted_home()
    _ = send("a", history_call(1, "oak", []))
    now = Clock.now()
    (house, wake, code) = each(
      ("ash", now + 8h, "unknown_house"),
      ("oak", now + 8h, "no_model"),
      ("elm", now, "wake_passed"),
      ("elm", Moment.epoch(), "wake_passed"),
      ("elm", now + 169h, "wake_too_far"),
      ("elm", now + 24h * 2_000_000, "wake_too_far"),
      ("elm", now + 8h, "short_forecast"),
    )

    question = StartRequest { house, indoor: home.indoor, target: 20.0, wake, forecast: [] }
    expect field(question.calibrated().ask(), "code") == code
  })
}

// ## The factor

test "a window on two of five mornings doesn't sway a start" {
  with_server(() => {
    var home = fitted_home()
    for day in [18, 20] {
      home.follow(halved, early_timer, on_day(day, 0h))
      home.follow(halved, early_timer.aired([Airing(5h, 1h, 0.6)]), on_day(day, 6h))
    }

    reach_evening(edit home, halved, day: 20)
    answer = StartRequest.after(home.sent(), target: 20.0, wake: day_at(21, 7h)).calibrated().ask()
    expect has_factors(answer, 0.5, [0.13, 0.5, 0.106, 0.5, 0.5])
    expect starts_near(answer, day_at(21, 2h + 44m))
  })
}

const evenings_only = Timetable([(17h, 19h)])

test "two nights are listed, but aren't enough to change a start" {
  with_server(() => {
    var home = fitted_home()
    home.follow(halved, evenings_only, on_day(21, 0h))
    reach_evening(edit home, halved, day: 22)
    answer = StartRequest.after(home.sent(), target: 20.0, wake: day_at(23, 7h)).calibrated().ask()
    expect has_factors(answer, 1.0, [0.5, 0.5])
  })
}

test "four nights give the mean of the middle two" {
  with_server(() => {
    var home = fitted_home()
    home.follow(turned_up, evenings_only, on_day(19, 0h))
    home.follow(turned_up, early_timer, on_day(21, 0h))
    reach_evening(edit home, halved, day: 22)
    answer = StartRequest.after(home.sent(), target: 20.0, wake: day_at(23, 7h)).calibrated().ask()
    expect has_factors(answer, 0.75, [0.5, 0.5, 1.0, 1.0])
    expect starts_near(answer, day_at(23, 4h + 32m))
  })
}

test "a start's factor is at least 0.4, and a shortfall is by that strength" {
  with_server(() => {
    var home = fitted_home()
    reach_evening(edit home, Model { ..turned_up, heater_strength: 1.0 }, day: 20)
    answer = StartRequest.after(home.sent(), target: 25.0, wake: day_at(21, 7h)).calibrated().ask()
    expect has_factors(answer, 0.4, [0.25; 5])
    expect field(answer, "outcome") == "too_late" and start_in(answer) == day_at(20, 22h + 1m)
    expect is_near(number(answer, "expected"), 22.53)
    expect is_near(number(answer, "shortfall"), 2.47)
  })
}

test "a start's factor is at most 2.5" {
  with_server(() => {
    var home = fitted_home()
    reach_evening(edit home, Model { ..turned_up, heater_strength: 12.0 }, day: 20)
    answer = StartRequest.after(home.sent(), target: 25.0, wake: day_at(21, 7h)).calibrated().ask()
    expect has_factors(answer, 2.5, [3.0; 5])
  })
}

// ## Which nights count

test "the nights are the heating in the six hours up to the wake time's time of day" {
  with_server(() => {
    var home = fitted_home()
    reach_evening(edit home, halved, day: 20)
    sent = home.sent()
    for (wake, ended, begin) in [
      (day_at(21, 9h + 30m), 7h, day_at(21, 5h + 21m)),
      (day_at(23, 7h), 7h, day_at(23, 27m)),
      (day_at(21, 19h), 19h, day_at(21, 13h + 52m)),
    ] {
      answer = StartRequest.after(sent, target: 20.0, wake).calibrated().ask()
      expect has_nights(answer, [20, 19, 18, 17, 16], ended) and has_factors(answer, 0.5, [0.5; 5])
      expect starts_near(answer, begin)
    }

    far_off = StartRequest.after(sent, target: 20.0, wake: day_at(23, 7h)).calibrated().ask()
    expect is_near(nights_in(far_off)[0].predicted, 20.33)
    afternoon = StartRequest.after(sent, target: 20.0, wake: day_at(21, 15h)).calibrated().ask()
    expect afternoon.ends_with(`{"factor":1,"nights":[]}}`)
  })
}

test "a night with a gap is passed over, and a restart changes nothing" {
  with_server(() => {
    var home = fitted_home()
    home.follow(halved, early_timer, on_day(20, 22h))
    upload("elm", silenced(home, [19], 1h, 3h))
    question = StartRequest.after(home.sent(), target: 20.0, wake: day_at(21, 7h)).calibrated()
    answer = question.ask()
    expect has_nights(answer, [20, 18, 17, 16, 15], 7h) and has_factors(answer, 0.5, [0.5; 5])
    expect starts_near(answer, day_at(21, 3h + 11m))

    power_loss()
    start([])
    expect question.ask(connection: "b") == answer
  })
}

test "a night that begins under five lags after a gap is passed over" {
  with_server(() => {
    var home = fitted_home()
    home.follow(turned_up, early_timer, on_day(20, 22h))
    (gap_end, days) = each((20h, [19, 18, 17, 16, 15]), (19h + 50m, [20, 19, 18, 17, 16]))
    upload("elm", silenced(home, [19], 18h, gap_end))
    answer = StartRequest.after(home.sent(), target: 21.0, wake: day_at(21, 7h)).calibrated().ask()
    expect has_nights(answer, days, 7h) and has_factors(answer, 1.0, [1.0; 5])
  })
}

test "a floor-heated house whose gateway is silent each evening is still warm on time" {
  with_server(() => {
    floor = Model { heat_loss: 0.05, heater_strength: 2.0, lag_minutes: 150.0 }
    var home = Home(units.minute_of(first_midnight), outdoor: 9.0)
    home.follow(floor, Timetable([(4h, 7h), (17h, 21h + 30m)]), on_day(20, 22h))

    _ = learn("elm", home.sent()[..14 * 288 + 1])
    upload("elm", silenced(home, [15, 16, 17, 18, 19], 20h, 22h))

    wake = day_at(21, 7h)
    question = StartRequest.after(home.sent(), target: 22.0, wake)
    answer = question.calibrated().ask()
    expect has_nights(answer, [15, 14], 7h) and has_factors(answer, 1.0, [1.0; 2])
    expect day_at(21, 4h + 9m) <= start_in(answer) <= day_at(21, 4h + 11m)
    expect start_in(answer) == start_in(question.ask())
    expect is_near(home.indoor_at(wake, floor, start_in(answer)), 22.0)
  })
}

// ## Heavy walls

// A house that no model fits, since its walls soak up heat and give it back.
data Walled { indoor: F64 = 20.0, walls: F64 = 20.0, heat: F64 = 0.0 }

fn Walled.step(edit self, is_on: Bool) {
  @heat += ((if is_on { 1.0 } else { 0.0 }) - @heat) / 25.0
  from_walls = @walls - @indoor
  @indoor += (0.12 * (9.0 - @indoor) + 0.6 * from_walls + 4.0 * @heat) / 60.0
  @walls -= 0.12 * from_walls / 60.0
}

// Returns the temperature at `wake`, if the heater is off from this minute until `begin`.
fn Walled.indoor_at(self, wake: Moment, begin: Moment) -> F64 {
  var later = self
  for minute in units.minute_of(Clock.now())..units.minute_of(wake) {
    later.step(is_on: minute >= units.minute_of(begin))
  }

  later.indoor
}

test "a house with heavy walls is no longer warm an hour early" {
  with_server(() => {
    var house = Walled {}, heated_minutes = 0
    var readings: List<SentReading> = [
      SentReading { at: first_midnight, indoor: 20.0, outdoor: 9.0, heater: 0.0 },
    ]
    for minute in units.minute_of(first_midnight)..units.minute_of(day_at(20, 22h)) {
      is_on = minute % 1440 / 60 is 5..=21 and house.indoor < 20.0
      house.step(is_on)
      if is_on { heated_minutes += 1 }
      if minute % 5 == 4 {
        (indoor, heater) = ((house.indoor * 100.0).round() / 100.0, F64(heated_minutes) / 5.0)
        readings.push(SentReading { at: units.start_of(minute + 1), indoor, outdoor: 9.0, heater })
        heated_minutes = 0
      }
    }

    _ = learn("elm", readings[..14 * 288 + 1])
    upload("elm", readings)

    wake = day_at(21, 7h)
    question = StartRequest.after(readings, target: 20.0, wake)
    (answer, plain) = (question.calibrated().ask(), question.ask())
    expect (factor_in(answer) - 1.6).abs() < 0.05
    expect (house.indoor_at(wake, start_in(answer)) - 20.0).abs() < 0.4
    expect is_about(start_in(answer) - start_in(plain), 1h)
    expect is_near(house.indoor_at(wake, start_in(plain)), 21.7)
  })
}
