// Open windows don't change what's learned, and nothing else is taken for one.
import json
import server/scenarios
import ../main { with_server }
import ../model { Model }
import ../simulation { Airing, brick, Home, on_day, radiators, usual_timer }
import ../tolerance { Tolerance }
import ../units
import ./gateway { fit, fit_call, model_of, send, StartRequest, this_minute, upload }
import ./homes { home_on_timer, thick_slab }
import ./replies { field, is_report_within, number, start_in }

with scenarios

test "a house that's aired at the same time each day is learned as it is" {
  with_server(() => {
    (truth, allowed, airing) = each(
      (brick, Tolerance.five_percent, Airing(8h, 1h, 0.6)),
      (brick, Tolerance.five_percent, Airing(12h, 3h, 0.1)),
      (thick_slab, Tolerance.ten_percent, Airing(9h, 30m, 0.6)),
    )

    var home = Home(0, outdoor: 4.0)
    home.follow(truth, usual_timer.aired([airing]), on_day(9, 0h))
    upload("elm", home.sent())
    expect field(fit("elm"), "reply") == "fitted"

    found = model_of("elm")
    expect is_report_within(allowed, found, truth, error_under: 0.03)
  })
}

test "a right model isn't lost when daily airing begins" {
  with_server(() => {
    var home = home_on_timer(brick, on_day(9, 0h))
    upload("elm", home.sent())
    expect number(fit("elm"), "held_back_error") < 0.03
    expect is_report_within(:five_percent, model_of("elm"), brick)

    home.follow(brick, usual_timer.aired([Airing(12h, 3h, 0.1)]), on_day(29, 0h))
    upload("elm", home.sent(since: on_day(9, 5m)))
    expect field(fit("elm"), "reply") == "fitted"

    found = model_of("elm")
    expect is_report_within(:five_percent, found, brick, error_under: 0.03)
  })
}

test "a window that opens while the radiators are still warm doesn't count against a model" {
  with_server(() => {
    aired = usual_timer.aired([Airing(10h + 30m, 30m, 0.6)])
    upload("elm", home_on_timer(radiators, on_day(8, 10h + 5m), aired).sent())
    fitted = fit("elm")
    expect number(fitted, "held_back_error") < 0.03
    expect is_report_within(:five_percent, model_of("elm"), radiators)
  })
}

// Fits all of a home's readings, and returns how many minutes the last round set aside.
fn minutes_set_aside(home: Home) -> Int {
  upload("elm", home.sent())
  json.parse(send("a", fit_call(2, "elm")).lines()[3]).at("minutes_set_aside").int()
}

test "a drafty house isn't taken for an aired one" {
  with_server(() => {
    drafty = Model { heat_loss: 0.15, heater_strength: 5.0, lag_minutes: 25.0 }
    expect minutes_set_aside(home_on_timer(drafty, on_day(9, 0h))) == 0

    found = model_of("elm")
    expect is_report_within(:five_percent, found, drafty, error_under: 0.03)
  })
}

test "a sunny house isn't taken for one that's aired when the sun is down" {
  with_server(() => {
    var home = Home(0, outdoor: 4.0, sun: 0.5)
    home.follow(brick, usual_timer, on_day(9, 0h))
    expect minutes_set_aside(home) == 0

    (now, wake) = (this_minute(), this_minute() + 10h)
    answer = StartRequest(indoor: 20.0, target: 20.0, wake, outdoor: 4.0, heater: 0.0).ask()
    tonight = Home(units.minute_of(now), outdoor: 4.0)
    expect (tonight.indoor_at(wake, brick, start_in(answer)) - 20.0).abs() < 0.5
  })
}
