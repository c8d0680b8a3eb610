// An indoor temperature over 60 degrees is never learned from, scored or calibrated on.
import random
import server/scenarios
import ../main { with_server }
import ../readings { SentReading }
import ../simulation { Home, on_day, Simulation }
import ../units { Celsius }
import ./gateway {
  fit, fit_call, history_call, learn, model_of, send, StartRequest, upload, wait_until,
}
import ./homes { day_at, early_timer, first_midnight, fitted_home, turned_up, unchanged_home }
import ./replies {
  expects, factor_in, field, has_factors, has_nights, is_guessed, is_report_within, saved,
  starts_near,
}

with scenarios

// Until 22:00 on day 20, from a house whose sensor is sound.
fn sound_readings() -> List<SentReading> {
  var home = Home(units.minute_of(first_midnight), outdoor: 9.0)
  home.follow(turned_up, early_timer, on_day(20, 22h))
  home.sent()
}

// It has that house's true temperature at the end of its readings.
fn true_question() -> StartRequest {
  StartRequest(indoor: 23.82, target: 21.0, wake: day_at(21, 7h), outdoor: 9.0)
}

fn stuck(
  readings: [SentReading],
  indoor: Celsius,
  from: Moment,
  until: Moment,
) -> List<SentReading> {
  readings.map(it => if from <= it.at < until { SentReading { ..it, indoor } } else { it })
}

test "a sensor that's stuck over 60 degrees doesn't spoil a model, whatever it's stuck at" {
  with_server(() => {
    (sound, until) = (sound_readings(), day_at(6, each(6h, 24h)))
    answers = [85.0, 60.01, 100.0].map(degrees => {
      (readings, house) = (stuck(sound, degrees, day_at(6, 0h), until), "{degrees}")
      found = learn(house, readings)
      expect is_report_within(:two_percent_any_lag, found, turned_up, error_under: 0.03)
      [false, true].map(calibrate => StartRequest { ..true_question(), house, calibrate }.ask())
    })

    expect answers[0].all(answer => starts_near(answer, day_at(21, 5h + 59m)))
    expect answers.all(pair => pair == answers[0])
  })
}

test "three days of a stuck sensor don't cost a house its model, and their nights don't count" {
  with_server(() => {
    readings = stuck(sound_readings(), 85.0, day_at(17, 0h), day_at(20, 0h))
    first_days = learn("elm", readings[..14 * 288 + 1])
    expect is_report_within(:two_percent_any_lag, first_days, turned_up, error_under: 0.03)
    upload("elm", readings)
    _ = fit("elm")
    expect is_report_within(:two_percent_any_lag, model_of("elm"), turned_up, error_under: 0.03)
    expect starts_near(true_question().ask(), day_at(21, 5h + 59m))

    answer = true_question().calibrated().ask()
    expect has_nights(answer, [16, 15, 14], 7h) and has_factors(answer, 1.0, [1.0; 3])
    expect starts_near(answer, day_at(21, 5h + 59m))
  })
}

test "a question's own indoor is taken as it is, even over 60 degrees" {
  with_server(() => {
    _ = unchanged_home()
    for calibrate in [false, true] {
      answer = StartRequest { ..true_question(), indoor: 85.0, calibrate }.ask()
      expect expects(answer, "warm_enough", 57.49) and not is_guessed(answer)
    }
  })
}

test "faulty readings keep the heat from being a guess, as missing ones don't" {
  with_server(() => {
    readings = stuck(sound_readings(), 85.0, day_at(20, 18h), day_at(21, 0h))
    are_sent = each(true, false)
    _ = fitted_home()
    upload("elm", readings.filter(reading => are_sent or reading.at < day_at(20, 18h)))
    wait_until(day_at(20, 22h))
    answer = true_question().ask()
    expect starts_near(answer, day_at(21, 5h + 59m)) and is_guessed(answer) == not are_sent
  })
}

test "readings in Fahrenheit are saved, but give no model" {
  with_server(() => {
    readings = stuck(sound_readings(), 68.0, day_at(1, 0h), day_at(21, 0h))
    wait_until(day_at(20, 22h))
    expect send("a", history_call(1, "elm", readings)) == saved(1, 5737)
    expect field(send("a", fit_call(2, "elm")), "code") == "too_little_history"
    expect field(true_question().ask(), "code") == "no_model"
  })
}

test "a faulty reading in a sound one's minute rules out just the night that it's in" {
  with_server(() => {
    _ = unchanged_home()
    (time, days) = each((3h, [20, 18, 17, 16, 15]), (12h, [20, 19, 18, 17, 16]))
    fault = SentReading { at: day_at(19, time + 20s), indoor: 85.0, outdoor: 9.0, heater: 0.0 }
    expect send("a", history_call(1, "elm", [fault])) == saved(1, 5737)

    answer = true_question().calibrated().ask()
    expect has_nights(answer, days, 7h) and (factor_in(answer) - 1.0).abs() <= 0.01
    expect starts_near(answer, day_at(21, 5h + 59m))
  })
}

// ## Faults at any time

// Makes the sensor fail for up to two days at any time, and in a few other readings. Some of those
// are added within a sound reading's minute, before or after it.
fn with_faults(sound: [SentReading], edit rng: random.Rng) -> List<SentReading> {
  from = sound[rng.below(sound.size)].at - 12h
  var readings = stuck(sound, 85.0, from, from + 1m * rng.below(2880))
  for _ in 0..rng.below(8) {
    at = rng.below(readings.size - 1)
    (reading, next) = (readings[at], readings[at + 1])
    if rng.below(2) == 0 and next.at - reading.at > 1m {
      readings.insert(at + 1, SentReading { ..reading, at: reading.at + 20s, heater: next.heater })
    }

    readings[at + rng.below(2)].indoor = 85.0
  }

  readings
}

test "wherever its sensor fails, a house is learned, and just the nights with a fault are lost" (
  seed: u16,
) {
  set_time_limit(120s)
  with_server(() => {
    var rng = random.new(seed), sound = sound_readings()
    sound.retain(reading => reading.at >= day_at(13, 12h))
    readings = with_faults(sound, edit rng)
    found = learn("elm", readings)
    expect is_report_within(:two_percent_any_lag, found, turned_up, error_under: 0.03)

    faults = readings.filter(it => it.indoor > 60.0).map(it => it.at.round_down(1m))
    days = [20, 19, 18, 17, 16, 15, 14].filter(day => {
      not faults.any(fault => day_at(day - 1, 22h) <= fault <= day_at(day, 7h))
    })

    answer = true_question().calibrated().ask()
    expect has_nights(answer, days.first_items(5), 7h) and (factor_in(answer) - 1.0).abs() < 0.01
    expect starts_near(answer, day_at(21, 5h + 59m))
  })
}

// The house may be aired or hardly change, and its sensor may be noisy or coarse, so that every
// part of a fit has something to decide.
test "what a faulty reading gives for indoor changes no answer" (seed: u16) {
  set_time_limit(120s)
  with_server(() => {
    var rng = random.new(seed)
    house = Simulation {
      first_day: units.minute_of(first_midnight) / 1440,
      days: 7,
      minutes_per_reading: 20,
      noise: 0.04 * F64(rng.below(3)),
      seed,
      night_setting: [15.0, 15.0, 20.0][rng.below(3)],
      airing_minutes: rng.below(90),
      airing_loss: 0.1,
    }

    step = [0.01, 0.5][rng.below(2)]
    var sound = house.sent()
    for edit reading in sound { reading.indoor = (reading.indoor / step).round() * step }
    readings = with_faults(sound, edit rng)
    newest = sound[sound.size - 1]
    question = StartRequest(newest.indoor, target: 21.0, wake: newest.at + 9h, outdoor: 4.0)
    replies = ["steady", "wild"].map(name => {
      upload(name, readings.map(reading => if name == "wild" and reading.indoor > 60.0 {
        SentReading { ..reading, indoor: 100.0 - 39.99 * rng.float() }
      } else {
        reading
      }))

      fits = [1, 2].map(id => send("a", fit_call(id, name)))
      (fits, question.about(name).calibrated().ask())
    })

    expect replies[0] == replies[1]
  })
}
