// These tests run the real main on a simulated network, disk and clock.
import json
import math { tau }
import random
import server/scenarios { checkpoint, power_loss, send_sigterm, set_disk_fault, start, write_bytes }
import ./forecast { Point }
import ./model { Model }
import ./readings { SentReading }
import ./scenes/gateway {
  fit, fit_call, history_call, last_replies, learn, model_of, send, StartRequest, upload,
  wait_until,
}
import ./scenes/homes {
  day_at, early_timer, first_midnight, fitted_home, mild_readings, small_house, turned_up,
  unchanged_home,
}
import ./scenes/replies {
  expects, factor_in, field, has_factors, has_nights, is_guessed, is_report_within, nights_in,
  saved, starts_near, was_adopted,
}
import ./simulation { as_sent, brick, FineHome, Home, on_day, Simulation, Timetable, usual_timer }
import ./units { Celsius }

with scenarios

pub fn with_server(scenario: fn()) {
  scenarios.run(main, settings: ["--listen", "127.0.0.1:8090"], scenario)
}

// ## Histories and bad requests

test "a shutdown doesn't wait for an idle client" {
  with_server(() => {
    expect send("a", history_call(1, "elm", [])) == saved(1, 0)
    since = checkpoint()
    send_sigterm()
    expect since.exit_codes() == [0]
    expect checkpoint().at - since.at < 1000
  })
}

// ## Several readings in a minute

// Eight days on the timer, from a gateway that also reports 20 seconds after each switch.
fn with_switch_reports(minutes_per_reading: Int) -> List<SentReading> {
  var home = Home(0, outdoor: 4.0, minutes_per_reading), readings = List<SentReading>()
  home.follow(brick, usual_timer, on_day(9, 0h))
  for at, regular in home.sent() {
    readings.push(regular)
    if home.readings.get(at + 1) is some(next) and next.heater != regular.heater {
      readings.push(SentReading { ..regular, at: regular.at + 20s, heater: next.heater })
    }
  }

  readings
}

test "a reading just after each switch doesn't erase the heating before it" {
  with_server(() => {
    (minutes_per_reading, held) = each((5, 2305), (30, 385))
    readings = with_switch_reports(minutes_per_reading)
    expect readings.size == held + 8 * 4
    expect send("a", history_call(1, "elm", readings)) == saved(1, held)
    expect was_adopted(fit("elm"))
    expect is_report_within(:five_percent, model_of("elm"), brick, error_under: 0.03)
  })
}

test "readings may be shuffled, split around a restart and sent again" {
  with_server(() => {
    readings = with_switch_reports(30)
    wanted = learn("in order", readings)

    var shuffled = copy readings, rng = random.new(1)
    rng.shuffle(edit shuffled)
    upload("elm", shuffled[..200])
    power_loss()
    start([])
    expect send("b", history_call(1, "elm", shuffled[200..])) == saved(1, 385)
    if each(true, false) {
      expect send("b", history_call(1, "elm", readings.reversed())) == saved(1, 385)
    }

    expect was_adopted(fit("elm", connection: "b")) and model_of("elm", connection: "b") == wanted
  })
}

test "readings that share a minute can each be corrected" {
  with_server(() => {
    readings = with_switch_reports(30)
    wanted = learn("once", readings)

    always_on = readings.map(reading => SentReading { ..reading, heater: 1.0 })
    upload("elm", always_on)
    expect send("a", history_call(1, "elm", readings)) == saved(1, 385)
    expect was_adopted(fit("elm")) and model_of("elm") == wanted
  })
}

// ## A gateway that reports each switch

const pulsed_hours = Timetable([(5h, 9h), (16h, 22h)])

// Until 22:00 on day 15. In those hours, the heater is on at the start of every five minutes.
fn pulsed_readings(
  on: Duration,
  truth: Model = turned_up,
  from: Moment = first_midnight,
) -> List<SentReading> {
  var home = FineHome(from, outdoor: 9.0)
  while home.now < day_at(15, 22h) {
    is_pulsed = pulsed_hours.is_heating(units.minute_of(home.now))
    home.pulse(truth, if is_pulsed { on } else { 0s }, _ => 9.0)
  }

  home.readings
}

fn changing_weather(time: Moment) -> Celsius {
  minute = F64((time - first_midnight).seconds() / 60)
  5.0 - 3.0 * (tau * (minute - 240.0) / 1440.0).cos() + 3.0 * (minute / 1500.0).sin()
}

const proportional = Model { heat_loss: 0.1, heater_strength: 4.0, lag_minutes: 15.0 }

// Until 22:00 on day 15. The thermostat heats for more of every five minutes, the colder it is.
fn proportional_readings() -> List<SentReading> {
  var home = FineHome(first_midnight, changing_weather(first_midnight))
  while home.now < day_at(15, 22h) {
    set_point = if home.now.seconds() / 3600 % 24 is 6..=21 { 21.0 } else { 16.0 }
    wanted = 1s * (300.0 * (set_point - home.indoor) / 1.5).round().to_int_clamped(0, 300)
    on = if wanted < 1m { 0s } else if wanted > 4m { 5m } else { wanted }
    home.pulse(proportional, on, time => changing_weather(time))
  }

  home.readings
}

fn in_changing_weather(question: StartRequest) -> StartRequest {
  times = List.filled_by(10, hour => question.wake - 9h + 1h * hour)
  StartRequest {
    ..question,
    forecast: times.map(at => Point { at, outdoor: changing_weather(at) }),
  }
}

test "a heater that's on for part of every five minutes is learned, though no readings share a minute" {
  with_server(() => {
    on = each(70s, 110s, 170s, 230s)
    readings = pulsed_readings(on)
    found = learn("elm", readings)
    expect is_report_within(:two_percent_any_lag, found, turned_up, error_under: 0.03)
    question = StartRequest.after(readings, target: 21.0, wake: day_at(16, 7h))
    if on == 110s { expect starts_near(question.ask(), day_at(16, 6h)) }
  })
}

test "a house whose thermostat switches at any second is learned" {
  with_server(() => {
    readings = proportional_readings()
    found = learn("elm", readings)
    expect is_report_within(:two_percent_any_lag, found, proportional, error_under: 0.03)
    question = StartRequest.after(readings, target: 21.0, wake: day_at(16, 7h))
    expect starts_near(in_changing_weather(question).ask(), day_at(16, 4h + 5m))
  })
}

test "calibrating such a house changes nothing, even if only its oldest readings share a minute" {
  with_server(() => {
    is_pulsed = each(true, false)
    (truth, readings, begin) = if is_pulsed {
      (turned_up, pulsed_readings(110s), day_at(16, 6h))
    } else {
      (proportional, proportional_readings(), day_at(16, 4h + 5m))
    }

    if each(true, false) {
      upload("elm", [SentReading { ..readings[0], at: first_midnight + 1s }])
    }

    found = learn("elm", readings)
    expect is_report_within(:two_percent_any_lag, found, truth, error_under: 0.03)
    question = StartRequest.after(readings, target: 21.0, wake: day_at(16, 7h)).calibrated()
    answer = if is_pulsed { question.ask() } else { in_changing_weather(question).ask() }
    expect nights_in(answer).size == 5 and (factor_in(answer) - 1.0).abs() <= 0.03
    expect starts_near(answer, begin)
  })
}

test "a house is learned and its nights are found, at whatever seconds its heater switches" (
  seed: u16,
) {
  set_time_limit(120s)
  with_server(() => {
    var rng = random.new(seed)
    truth = Model {
      heat_loss: 0.06 + 0.09 * rng.float(),
      heater_strength: 4.0 + 2.0 * rng.float(),
      lag_minutes: 10.0 + 30.0 * rng.float(),
    }

    readings = pulsed_readings(1m + 1s * rng.below(181), truth, day_at(10, 1s * rng.below(60)))
    found = learn("elm", readings)
    expect is_report_within(:two_percent_any_lag, found, truth, error_under: 0.03)
    answer = StartRequest.after(readings, target: 21.0, wake: day_at(16, 7h)).calibrated().ask()
    expect nights_in(answer).size == 5
    expect nights_in(answer).all(night => (night.factor - 1.0).abs() <= 0.03)
  })
}

// ## A faulty sensor

// Until 22:00 on day 20, from a house whose sensor is sound.
fn sound_readings() -> List<SentReading> {
  var home = Home(units.minute_of(first_midnight), outdoor: 9.0)
  home.follow(turned_up, early_timer, on_day(20, 22h))
  home.sent()
}

// It has that house's true temperature at the end of its readings.
fn true_question() -> StartRequest {
  StartRequest(indoor: 23.82, target: 21.0, wake: day_at(21, 7h), outdoor: 9.0)
}

fn stuck(
  readings: [SentReading],
  indoor: Celsius,
  from: Moment,
  until: Moment,
) -> List<SentReading> {
  readings.map(it => if from <= it.at < until { SentReading { ..it, indoor } } else { it })
}

test "a sensor that's stuck over 60 degrees doesn't spoil a model, whatever it's stuck at" {
  with_server(() => {
    (sound, until) = (sound_readings(), day_at(6, each(6h, 24h)))
    answers = [85.0, 60.01, 100.0].map(degrees => {
      (readings, house) = (stuck(sound, degrees, day_at(6, 0h), until), "{degrees}")
      found = learn(house, readings)
      expect is_report_within(:two_percent_any_lag, found, turned_up, error_under: 0.03)
      [false, true].map(calibrate => StartRequest { ..true_question(), house, calibrate }.ask())
    })

    expect answers[0].all(answer => starts_near(answer, day_at(21, 5h + 59m)))
    expect answers.all(pair => pair == answers[0])
  })
}

test "three days of a stuck sensor don't cost a house its model, and their nights don't count" {
  with_server(() => {
    readings = stuck(sound_readings(), 85.0, day_at(17, 0h), day_at(20, 0h))
    first_days = learn("elm", readings[..14 * 288 + 1])
    expect is_report_within(:two_percent_any_lag, first_days, turned_up, error_under: 0.03)
    upload("elm", readings)
    _ = fit("elm")
    expect is_report_within(:two_percent_any_lag, model_of("elm"), turned_up, error_under: 0.03)
    expect starts_near(true_question().ask(), day_at(21, 5h + 59m))

    answer = true_question().calibrated().ask()
    expect has_nights(answer, [16, 15, 14], 7h) and has_factors(answer, 1.0, [1.0; 3])
    expect starts_near(answer, day_at(21, 5h + 59m))
  })
}

test "a question's own indoor is taken as it is, even over 60 degrees" {
  with_server(() => {
    _ = unchanged_home()
    for calibrate in [false, true] {
      answer = StartRequest { ..true_question(), indoor: 85.0, calibrate }.ask()
      expect expects(answer, "warm_enough", 57.49) and not is_guessed(answer)
    }
  })
}

test "faulty readings keep the heat from being a guess, as missing ones don't" {
  with_server(() => {
    readings = stuck(sound_readings(), 85.0, day_at(20, 18h), day_at(21, 0h))
    are_sent = each(true, false)
    _ = fitted_home()
    upload("elm", readings.filter(reading => are_sent or reading.at < day_at(20, 18h)))
    wait_until(day_at(20, 22h))
    answer = true_question().ask()
    expect starts_near(answer, day_at(21, 5h + 59m)) and is_guessed(answer) == not are_sent
  })
}

test "readings in Fahrenheit are saved, but give no model" {
  with_server(() => {
    readings = stuck(sound_readings(), 68.0, day_at(1, 0h), day_at(21, 0h))
    wait_until(day_at(20, 22h))
    expect send("a", history_call(1, "elm", readings)) == saved(1, 5737)
    expect field(send("a", fit_call(2, "elm")), "code") == "too_little_history"
    expect field(true_question().ask(), "code") == "no_model"
  })
}

test "a faulty reading in a sound one's minute rules out just the night that it's in" {
  with_server(() => {
    _ = unchanged_home()
    (time, days) = each((3h, [20, 18, 17, 16, 15]), (12h, [20, 19, 18, 17, 16]))
    fault = SentReading { at: day_at(19, time + 20s), indoor: 85.0, outdoor: 9.0, heater: 0.0 }
    expect send("a", history_call(1, "elm", [fault])) == saved(1, 5737)

    answer = true_question().calibrated().ask()
    expect has_nights(answer, days, 7h) and (factor_in(answer) - 1.0).abs() <= 0.01
    expect starts_near(answer, day_at(21, 5h + 59m))
  })
}

// Makes the sensor fail for up to two days at any time, and in a few other readings. Some of those
// are added within a sound reading's minute, before or after it.
fn with_faults(sound: [SentReading], edit rng: random.Rng) -> List<SentReading> {
  from = sound[rng.below(sound.size)].at - 12h
  var readings = stuck(sound, 85.0, from, from + 1m * rng.below(2880))
  for _ in 0..rng.below(8) {
    at = rng.below(readings.size - 1)
    (reading, next) = (readings[at], readings[at + 1])
    if rng.below(2) == 0 and next.at - reading.at > 1m {
      readings.insert(at + 1, SentReading { ..reading, at: reading.at + 20s, heater: next.heater })
    }

    readings[at + rng.below(2)].indoor = 85.0
  }

  readings
}

test "wherever its sensor fails, a house is learned, and just the nights with a fault are lost" (
  seed: u16,
) {
  set_time_limit(120s)
  with_server(() => {
    var rng = random.new(seed), sound = sound_readings()
    sound.retain(reading => reading.at >= day_at(13, 12h))
    readings = with_faults(sound, edit rng)
    found = learn("elm", readings)
    expect is_report_within(:two_percent_any_lag, found, turned_up, error_under: 0.03)

    faults = readings.filter(it => it.indoor > 60.0).map(it => it.at.round_down(1m))
    days = [20, 19, 18, 17, 16, 15, 14].filter(day => {
      not faults.any(fault => day_at(day - 1, 22h) <= fault <= day_at(day, 7h))
    })

    answer = true_question().calibrated().ask()
    expect has_nights(answer, days.first_items(5), 7h) and (factor_in(answer) - 1.0).abs() < 0.01
    expect starts_near(answer, day_at(21, 5h + 59m))
  })
}

// The house may be aired or hardly change, and its sensor may be noisy or coarse, so that every
// part of a fit has something to decide.
test "what a faulty reading gives for indoor changes no answer" (seed: u16) {
  set_time_limit(120s)
  with_server(() => {
    var rng = random.new(seed)
    house = Simulation {
      first_day: units.minute_of(first_midnight) / 1440,
      days: 7,
      minutes_per_reading: 20,
      noise: 0.04 * F64(rng.below(3)),
      seed,
      night_setting: [15.0, 15.0, 20.0][rng.below(3)],
      airing_minutes: rng.below(90),
      airing_loss: 0.1,
    }

    step = [0.01, 0.5][rng.below(2)]
    var sound = house.sent()
    for edit reading in sound { reading.indoor = (reading.indoor / step).round() * step }
    readings = with_faults(sound, edit rng)
    newest = sound[sound.size - 1]
    question = StartRequest(newest.indoor, target: 21.0, wake: newest.at + 9h, outdoor: 4.0)
    replies = ["steady", "wild"].map(name => {
      upload(name, readings.map(reading => if name == "wild" and reading.indoor > 60.0 {
        SentReading { ..reading, indoor: 100.0 - 39.99 * rng.float() }
      } else {
        reading
      }))

      fits = [1, 2].map(id => send("a", fit_call(id, name)))
      (fits, question.about(name).calibrated().ask())
    })

    expect replies[0] == replies[1]
  })
}

// ## Two readings in a second

// Until 22:00 on day 14, from a house that's heated for two minutes in five. Its gateway's timer
// reports half a second after each switch on does.
fn doubled_readings() -> List<SentReading> {
  var home = Home(units.minute_of(first_midnight), outdoor: 9.0, minutes_per_reading: 1)
  var readings = List<SentReading>()
  for minute in home.minute..=units.minute_of(day_at(14, 22h)) {
    (newest, is_pulsed) = (as_sent(home.readings.last_items(1))[0], pulsed_hours.is_heating(minute))
    if minute % 5 == 0 and is_pulsed {
      readings.push(SentReading { ..newest, at: newest.at + 100ms })
      readings.push(SentReading { ..newest, at: newest.at + 600ms, heater: 1.0 })
    } else if minute % 5 == 0 or (minute % 5 == 2 and is_pulsed) {
      readings.push(newest)
    }

    home.run(turned_up, 1m, is_on: is_pulsed and minute % 5 < 2)
  }

  readings
}

test "a switch in the same second as the timer's reading is counted, in whatever order they come" {
  with_server(() => {
    all = doubled_readings()
    (switches, timer) =
      (all.filter(it => it.at.ms() % 1000 != 600), all.filter(it => it.at.ms() % 1000 == 600))
    (first, second) = each<(List<SentReading>, List<SentReading>)>(
      (all, []),
      (all.reversed(), []),
      (all, all),
      (switches, timer),
      (timer, switches),
    )

    upload("elm", first)
    if each(false, true) {
      power_loss()
      start([])
    }

    found = learn("elm", second, connection: "b")
    expect is_report_within(:two_percent_any_lag, found, turned_up, error_under: 0.03)
    question = StartRequest.after(all, target: 21.0, wake: day_at(15, 7h))
    expect starts_near(question.ask(connection: "b"), day_at(15, 6h + 18m))
  })
}

test "the earliest of a second's readings can be corrected" {
  with_server(() => {
    readings = doubled_readings()
    upload("elm", readings.map(it => SentReading { ..it, indoor: 15.0, heater: 1.0 }))
    found = learn("elm", readings)
    expect is_report_within(:two_percent_any_lag, found, turned_up, error_under: 0.03)
  })
}

// ## Many calls on one connection

test "a gateway that's silent all night stays connected" {
  with_server(() => {
    expect send("a", history_call(1, "elm", [])) == saved(1, 0)
    scenarios.wait(10h)
    expect send("a", history_call(2, "elm", [])) == saved(2, 0)
  })
}

test "a client that leaves during its fits does no harm, and a shutdown doesn't wait for them" {
  with_server(() => {
    _ = learn("elm", small_house.sent())
    set_disk_fault(:slow(300ms))
    work = List.filled_by(40, id => if id % 2 == 0 {
      fit_call(id, "elm")
    } else {
      history_call(id, "oak", mild_readings([id]))
    })

    for client in ["leaver", "stayer"] { _ = last_replies(client, work, 1) }
    scenarios.close("leaver")
    expect model_of("elm").version == 1

    since = checkpoint()
    send_sigterm()
    expect since.exit_codes() == [0]
    expect checkpoint().at - since.at < 2000
  })
}

// ## Signing in

test "with tokens, a client that hasn't shown one can do nothing" {
  token = "0123456789abcdef0123"
  scenarios.run(main, settings: ["--listen", "0.0.0.0:8090", "TOKENS=gateway:{token}"], () => {
    write = history_call(1, "elm", mild_readings([0]))
    first = each(`{"token":"wrong"}`, `{"token":""}`, write)
    reply = write_bytes("stranger", "{first}\n{write}\n", 10s)
    expect field(reply.bytes().utf8_lossy(), "code") == "bad_token"
    expect reply.is_closed()

    expect send("gateway", json.object().put("token", token).finish()) == `{"reply":"signed_in"}`
    expect send("gateway", history_call(2, "elm", [])) == saved(2, 0)
  })
}

test "without tokens, the server won't listen where other machines can connect" {
  scenarios.run(main, autostart: false, settings: ["--listen", "0.0.0.0:8090"], () => {
    since = checkpoint()
    start([])
    expect since.exit_codes() == [2]
  })
}
