// All of a house's heating is counted, at whatever instants its gateway reports.
import math { tau }
import random
import server/scenarios { power_loss, start }
import ../forecast { Point }
import ../main { with_server }
import ../model { Model }
import ../readings { SentReading }
import ../simulation { as_sent, brick, FineHome, Home, on_day, Timetable, usual_timer }
import ../units { Celsius }
import ./gateway { fit, history_call, learn, model_of, send, StartRequest, upload }
import ./homes { day_at, first_midnight, turned_up }
import ./replies { factor_in, is_report_within, nights_in, saved, starts_near, was_adopted }

with scenarios

// ## Several readings in a minute

// Eight days on the timer, from a gateway that also reports 20 seconds after each switch.
fn with_switch_reports(minutes_per_reading: Int) -> List<SentReading> {
  var home = Home(0, outdoor: 4.0, minutes_per_reading), readings = List<SentReading>()
  home.follow(brick, usual_timer, on_day(9, 0h))
  for at, regular in home.sent() {
    readings.push(regular)
    if home.readings.get(at + 1) is some(next) and next.heater != regular.heater {
      readings.push(SentReading { ..regular, at: regular.at + 20s, heater: next.heater })
    }
  }

  readings
}

test "a reading just after each switch doesn't erase the heating before it" {
  with_server(() => {
    (minutes_per_reading, held) = each((5, 2305), (30, 385))
    readings = with_switch_reports(minutes_per_reading)
    expect readings.size == held + 8 * 4
    expect send("a", history_call(1, "elm", readings)) == saved(1, held)
    expect was_adopted(fit("elm"))
    expect is_report_within(:five_percent, model_of("elm"), brick, error_under: 0.03)
  })
}

test "readings may be shuffled, split around a restart and sent again" {
  with_server(() => {
    readings = with_switch_reports(30)
    wanted = learn("in order", readings)

    var shuffled = copy readings, rng = random.new(1)
    rng.shuffle(edit shuffled)
    upload("elm", shuffled[..200])
    power_loss()
    start([])
    expect send("b", history_call(1, "elm", shuffled[200..])) == saved(1, 385)
    if each(true, false) {
      expect send("b", history_call(1, "elm", readings.reversed())) == saved(1, 385)
    }

    expect was_adopted(fit("elm", connection: "b")) and model_of("elm", connection: "b") == wanted
  })
}

test "readings that share a minute can each be corrected" {
  with_server(() => {
    readings = with_switch_reports(30)
    wanted = learn("once", readings)

    always_on = readings.map(reading => SentReading { ..reading, heater: 1.0 })
    upload("elm", always_on)
    expect send("a", history_call(1, "elm", readings)) == saved(1, 385)
    expect was_adopted(fit("elm")) and model_of("elm") == wanted
  })
}

// ## A heater that switches at any second

const pulsed_hours = Timetable([(5h, 9h), (16h, 22h)])

// Until 22:00 on day 15. In those hours, the heater is on at the start of every five minutes.
fn pulsed_readings(
  on: Duration,
  truth: Model = turned_up,
  from: Moment = first_midnight,
) -> List<SentReading> {
  var home = FineHome(from, outdoor: 9.0)
  while home.now < day_at(15, 22h) {
    is_pulsed = pulsed_hours.is_heating(units.minute_of(home.now))
    home.pulse(truth, if is_pulsed { on } else { 0s }, _ => 9.0)
  }

  home.readings
}

fn changing_weather(time: Moment) -> Celsius {
  minute = F64((time - first_midnight).seconds() / 60)
  5.0 - 3.0 * (tau * (minute - 240.0) / 1440.0).cos() + 3.0 * (minute / 1500.0).sin()
}

const proportional = Model { heat_loss: 0.1, heater_strength: 4.0, lag_minutes: 15.0 }

// Until 22:00 on day 15. The thermostat heats for more of every five minutes, the colder it is.
fn proportional_readings() -> List<SentReading> {
  var home = FineHome(first_midnight, changing_weather(first_midnight))
  while home.now < day_at(15, 22h) {
    set_point = if home.now.seconds() / 3600 % 24 is 6..=21 { 21.0 } else { 16.0 }
    wanted = 1s * (300.0 * (set_point - home.indoor) / 1.5).round().to_int_clamped(0, 300)
    on = if wanted < 1m { 0s } else if wanted > 4m { 5m } else { wanted }
    home.pulse(proportional, on, time => changing_weather(time))
  }

  home.readings
}

fn in_changing_weather(question: StartRequest) -> StartRequest {
  times = List.filled_by(10, hour => question.wake - 9h + 1h * hour)
  StartRequest {
    ..question,
    forecast: times.map(at => Point { at, outdoor: changing_weather(at) }),
  }
}

test "a heater that's on for part of every five minutes is learned, though no readings share a minute" {
  with_server(() => {
    on = each(70s, 110s, 170s, 230s)
    readings = pulsed_readings(on)
    found = learn("elm", readings)
    expect is_report_within(:two_percent_any_lag, found, turned_up, error_under: 0.03)
    question = StartRequest.after(readings, target: 21.0, wake: day_at(16, 7h))
    if on == 110s { expect starts_near(question.ask(), day_at(16, 6h)) }
  })
}

test "a house whose thermostat switches at any second is learned" {
  with_server(() => {
    readings = proportional_readings()
    found = learn("elm", readings)
    expect is_report_within(:two_percent_any_lag, found, proportional, error_under: 0.03)
    question = StartRequest.after(readings, target: 21.0, wake: day_at(16, 7h))
    expect starts_near(in_changing_weather(question).ask(), day_at(16, 4h + 5m))
  })
}

test "calibrating such a house changes nothing, even if only its oldest readings share a minute" {
  with_server(() => {
    is_pulsed = each(true, false)
    (truth, readings, begin) = if is_pulsed {
      (turned_up, pulsed_readings(110s), day_at(16, 6h))
    } else {
      (proportional, proportional_readings(), day_at(16, 4h + 5m))
    }

    if each(true, false) {
      upload("elm", [SentReading { ..readings[0], at: first_midnight + 1s }])
    }

    found = learn("elm", readings)
    expect is_report_within(:two_percent_any_lag, found, truth, error_under: 0.03)
    question = StartRequest.after(readings, target: 21.0, wake: day_at(16, 7h)).calibrated()
    answer = if is_pulsed { question.ask() } else { in_changing_weather(question).ask() }
    expect nights_in(answer).size == 5 and (factor_in(answer) - 1.0).abs() <= 0.03
    expect starts_near(answer, begin)
  })
}

test "a house is learned and its nights are found, at whatever seconds its heater switches" (
  seed: u16,
) {
  set_time_limit(120s)
  with_server(() => {
    var rng = random.new(seed)
    truth = Model {
      heat_loss: 0.06 + 0.09 * rng.float(),
      heater_strength: 4.0 + 2.0 * rng.float(),
      lag_minutes: 10.0 + 30.0 * rng.float(),
    }

    readings = pulsed_readings(1m + 1s * rng.below(181), truth, day_at(10, 1s * rng.below(60)))
    found = learn("elm", readings)
    expect is_report_within(:two_percent_any_lag, found, truth, error_under: 0.03)
    answer = StartRequest.after(readings, target: 21.0, wake: day_at(16, 7h)).calibrated().ask()
    expect nights_in(answer).size == 5
    expect nights_in(answer).all(night => (night.factor - 1.0).abs() <= 0.03)
  })
}

// ## Two readings in a second

// Until 22:00 on day 14, from a house that's heated for two minutes in five. Its gateway's timer
// reports half a second after each switch on does.
fn doubled_readings() -> List<SentReading> {
  var home = Home(units.minute_of(first_midnight), outdoor: 9.0, minutes_per_reading: 1)
  var readings = List<SentReading>()
  for minute in home.minute..=units.minute_of(day_at(14, 22h)) {
    (newest, is_pulsed) = (as_sent(home.readings.last_items(1))[0], pulsed_hours.is_heating(minute))
    if minute % 5 == 0 and is_pulsed {
      readings.push(SentReading { ..newest, at: newest.at + 100ms })
      readings.push(SentReading { ..newest, at: newest.at + 600ms, heater: 1.0 })
    } else if minute % 5 == 0 or (minute % 5 == 2 and is_pulsed) {
      readings.push(newest)
    }

    home.run(turned_up, 1m, is_on: is_pulsed and minute % 5 < 2)
  }

  readings
}

test "a switch in the same second as the timer's reading is counted, in whatever order they come" {
  with_server(() => {
    all = doubled_readings()
    (switches, timer) =
      (all.filter(it => it.at.ms() % 1000 != 600), all.filter(it => it.at.ms() % 1000 == 600))
    (first, second) = each<(List<SentReading>, List<SentReading>)>(
      (all, []),
      (all.reversed(), []),
      (all, all),
      (switches, timer),
      (timer, switches),
    )

    upload("elm", first)
    if each(false, true) {
      power_loss()
      start([])
    }

    found = learn("elm", second, connection: "b")
    expect is_report_within(:two_percent_any_lag, found, turned_up, error_under: 0.03)
    question = StartRequest.after(all, target: 21.0, wake: day_at(15, 7h))
    expect starts_near(question.ask(connection: "b"), day_at(15, 6h + 18m))
  })
}

test "the earliest of a second's readings can be corrected" {
  with_server(() => {
    readings = doubled_readings()
    upload("elm", readings.map(it => SentReading { ..it, indoor: 15.0, heater: 1.0 }))
    found = learn("elm", readings)
    expect is_report_within(:two_percent_any_lag, found, turned_up, error_under: 0.03)
  })
}
