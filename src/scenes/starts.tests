// The start that a house is given, by the minute or on its thermostat's steps.
import json
import server/scenarios
import ../main { with_server }
import ../simulation { after_night, brick, cabin, Simulation, underfloor, Weather }
import ../units { Celsius }
import ./gateway { history_call, learn, send, StartRequest, this_minute, upload }
import ./homes {
  day_at, fitted_home, halved, reach_evening, small_house, turned_up, unchanged_home,
}
import ./replies {
  Calibrated, expects, factor_in, field, is_near, model_in, number, start_in, starts_near,
}

with scenarios

test "a real house that starts when it's told to is warm when people wake" {
  with_server(() => {
    truth = each(brick, cabin, underfloor)
    minutes_per_reading = each(2, 10)
    _ = learn("elm", Simulation { truth, minutes_per_reading, airing_minutes: 30 }.sent())
    now = Clock.now()
    wake = (now + 10h).round_down(1m)
    answer = StartRequest(indoor: 19.0, target: 20.0, wake, outdoor: 2.0).ask()
    expect field(answer, "outcome") == "on_time"

    begin = start_in(answer)
    expect begin > now and begin.round_down(1m) == begin
    reached = after_night(truth, 19.0, 2.0, off: begin - now, on: wake - begin)
    expected = number(answer, "expected")
    expect 20.0 <= expected < 20.1

    // Fewer readings leave more noise in the fit, and blur the heater's timing.
    expect (reached - expected).abs() < if minutes_per_reading == 2 { 0.1 } else { 0.2 }
  })
}

test "a house that can't be warm in time is told by how much" {
  with_server(() => {
    _ = learn("elm", Simulation {}.sent())
    now = Clock.now()
    wake = (now + 1h).round_down(1m)
    answer = StartRequest(indoor: 14.0, target: 20.0, wake, outdoor: 2.0).ask()
    expect field(answer, "outcome") == "too_late"

    begin = start_in(answer)
    expect now < begin <= now + 62s
    reached = after_night(brick, 14.0, 2.0, off: begin - now, on: wake - begin)
    expect (number(answer, "shortfall") - (20.0 - reached)).abs() < 0.05
    expect (number(answer, "expected") - reached).abs() < 0.05
  })
}

test "a start and a shortfall allow for a frost that sets in or lifts during the night" {
  with_server(() => {
    truth = model_in(learn("elm", Simulation { ..small_house, truth: cabin }.sent()))

    now = this_minute()
    setting_in: List<Celsius> = [10.0, 10.0, 8.0, 4.0, -2.0, -6.0, -8.0]
    weather = Weather { from: now, hourly: each(setting_in, setting_in.reversed()) }
    wake = now + 6h
    (target, outcome) = each((20.0, "on_time"), (40.0, "too_late"))
    answer = StartRequest { indoor: 19.0, target, wake, forecast: weather.forecast() }.ask()
    expect field(answer, "outcome") == outcome
    reached = weather.indoor_at(wake, truth, 19.0, now, start_in(answer))
    expect (number(answer, "expected") - reached).abs() < 0.03
    if outcome == "on_time" {
      expect reached > target - 0.03
      expect weather.indoor_at(wake, truth, 19.0, now, start_in(answer) + 2m) < target
    } else {
      expect (number(answer, "shortfall") - (target - reached)).abs() < 0.03
    }
  })
}

test "a house that's warm enough gets no start, and a question that can't be answered says why" {
  with_server(() => {
    _ = learn("elm", Simulation {}.sent())
    _ = send("a", history_call(1, "oak", []))
    now = Clock.now()
    question = StartRequest(indoor: 19.0, target: 20.0, wake: now + 1h, outdoor: 2.0)
    answer = StartRequest { ..question, indoor: 23.0 }.ask()
    expect field(answer, "outcome") == "warm_enough"
    expect not answer.contains(`"start":`) and not answer.contains("shortfall")

    expect field(StartRequest { ..question, wake: now }.ask(), "code") == "wake_passed"
    expect field(question.about("oak").ask(), "code") == "no_model"
    expect field(question.about("ash").ask(), "code") == "unknown_house"
  })
}

test "a wake time is rounded down to its minute" {
  with_server(() => {
    question = StartRequest.after(unchanged_home().sent(), target: 21.0, wake: day_at(21, 7h))
    answer = question.ask()
    expect StartRequest { ..question, wake: day_at(21, 7h + 59s) }.ask() == answer
    expect starts_near(answer, day_at(21, 5h + 59m))
  })
}

// ## A thermostat's steps

fn is_on_time(answer: Str, begin: Moment, degrees: F64) -> Bool {
  expects(answer, "on_time", degrees) and start_in(answer) == begin
}

test "a start is rounded down to a step, and the temperature that's expected is from there" {
  with_server(() => {
    question = StartRequest.after(unchanged_home().sent(), target: 21.0, wake: day_at(21, 7h))
    plain = question.ask()
    expect is_on_time(plain, day_at(21, 5h + 59m), 21.0)
    expect question.in_steps(1).ask() == plain

    for (step, minutes, degrees) in [
      (5, 55, 21.24),
      (15, 45, 21.85),
      (20, 40, 22.15),
      (30, 30, 22.76),
      (60, 0, 24.61),
    ] {
      expect is_on_time(question.in_steps(step).ask(), day_at(21, 5h + 1m * minutes), degrees)
    }
  })
}

test "a start that's already on a step stays" {
  with_server(() => {
    question = StartRequest.after(unchanged_home().sent(), target: 20.92, wake: day_at(21, 7h))
    plain = question.ask()
    expect is_on_time(plain, day_at(21, 6h), 20.95)
    for step in [15, 60] { expect question.in_steps(step).ask() == plain }
  })
}

test "steps are in UTC, wherever the wake time is" {
  with_server(() => {
    sent = unchanged_home().sent()
    question = StartRequest.after(sent, target: 21.0, wake: day_at(21, 7h + 10m))
    expect start_in(question.ask()) == day_at(21, 6h + 7m)
    expect is_on_time(question.in_steps(15).ask(), day_at(21, 6h), 21.46)

    call = StartRequest.after(sent, target: 21.0, wake: day_at(21, 7h)).in_steps(60).line()
    in_india = call.replace("T07:00:00.000Z", "T12:30:00+05:30")
    expect in_india != call and is_on_time(send("a", in_india), day_at(21, 5h), 24.61)
  })
}

test "a house that's warm enough gets no start, whatever its step" {
  with_server(() => {
    question = StartRequest.after(unchanged_home().sent(), target: 16.0, wake: day_at(21, 7h))
    answer = question.in_steps(15).ask()
    expect expects(answer, "warm_enough", 18.45) and not answer.contains(`"start":`)
  })
}

test "a step has to be a whole number of minutes that divides an hour" {
  with_server(() => {
    question = StartRequest.after(unchanged_home().sent(), target: 21.0, wake: day_at(21, 7h))
    call = StartRequest { ..question, target: 16.0 }.in_steps(1).line()
    for step in [
      "0",
      "-15",
      "7",
      "45",
      "120",
      "7.5",
      "15.0",
      `"15"`,
      "null",
      "true",
      "-9223372036854775808",
    ] {
      bad = call.replace(`"step_minutes":1`, `"step_minutes":` + step)
      expect field(send("a", bad), "code") == "bad_request"
    }

    steps = List.filled_by(61, step => step)
    taken = steps.filter(step => field(question.in_steps(step).ask(), "reply") == "start")
    expect taken == [1, 2, 3, 4, 5, 6, 10, 12, 15, 20, 30, 60]
  })
}

test "it's the calibrated start that's rounded, and the calibration is the same" {
  with_server(() => {
    var home = fitted_home()
    reach_evening(edit home, halved, day: 17)
    question = StartRequest.after(home.sent(), target: 20.0, wake: day_at(18, 7h)).calibrated()
    unrounded = question.ask()
    expect is_on_time(unrounded, day_at(18, 3h + 16m), 20.0)

    answer = question.in_steps(30).ask()
    expect is_on_time(answer, day_at(18, 3h), 20.45) and (factor_in(answer) - 0.5).abs() <= 0.01
    expect json.decode<Calibrated>(answer) == json.decode<Calibrated>(unrounded)
  })
}

test "a thermostat that has missed its step is given the next one, and told how cold it'll be" {
  with_server(() => {
    var home = unchanged_home()
    home.run(turned_up, 7h + 50m, is_on: false)
    upload("elm", home.sent())
    wake = day_at(21, 7h)
    question = StartRequest.after(home.sent(), target: 21.3, wake)
    expect is_on_time(question.in_steps(1).ask(), day_at(21, 5h + 54m), 21.3)

    // No step would have been soon enough for the higher target.
    reached = home.indoor_at(wake, turned_up, day_at(21, 6h))
    for target in [21.3, 30.0] {
      answer = StartRequest { ..question, target }.in_steps(15).ask()
      expect expects(answer, "too_late", reached) and start_in(answer) == day_at(21, 6h)
      expect is_near(number(answer, "shortfall"), target - reached)
    }
  })
}
