// When a fit's model replaces the one that a house has.
import server/scenarios
import ../main { with_server }
import ../model { Model }
import ../simulation {
  Airing, brick, cabin, Home, on_day, radiators, Simulation, Timetable, unheated, usual_timer,
}
import ./gateway { fit, history_call, house_call, learn, model_of, send, upload }
import ./homes { home_on_timer, turned_up }
import ./replies { field, is_report_within, number, saved, was_adopted }

with scenarios

test "a fit on bad readings is turned down, and one on a changed house is adopted" {
  with_server(() => {
    good = learn("elm", Simulation {}.sent())
    expect not was_adopted(fit("elm"))

    // Another house's readings replace the older days by mistake.
    upload("elm", Simulation { truth: cabin, days: 3 }.sent())
    turned_down = fit("elm")
    expect not was_adopted(turned_down)
    expect number(turned_down, "previous_held_back_error") == good.held_back_error
    expect number(turned_down, "held_back_error") > good.held_back_error
    expect model_of("elm") == good

    changed = learn("elm", Simulation { truth: cabin, days: 7 }.sent())
    expect is_report_within(:five_percent_loose_lag, changed, cabin) and changed.version == 2
  })
}

// ## A boiler that's turned up

// Fits a house after a week, and again after three weeks with its boiler turned up and two days as
// `lately`. Returns the second fit's last reply.
fn refit_after_boiler_change(lately: Model, is_aired: Bool) -> Text {
  var home = Home(0, outdoor: 11.0)
  timetable = Timetable([(6h, 9h)]).aired([Airing(15h, if is_aired { 30m } else { 0m }, 0.6)])
  home.follow(Model { ..brick, heat_loss: 0.055 }, timetable, on_day(8, 0h))
  first_week = home.readings.size
  _ = learn("elm", home.sent())

  home.follow(turned_up, timetable, on_day(29, 0h))
  home.follow(lately, timetable, on_day(31, 0h))
  expect send("a", history_call(3, "elm", home.sent()[first_week..])) == saved(3, 30 * 288 + 1)
  fit("elm")
}

test "a model that overrates the heater doesn't win by taking its misses for open windows" {
  with_server(() => {
    fitted = refit_after_boiler_change(brick, is_aired: each(false, true))
    expect not was_adopted(fitted)
    expect number(fitted, "held_back_error") > 0.5
    expect number(fitted, "previous_held_back_error") < 0.1
    expect model_of("elm").version == 1
  })
}

test "a boiler that stays turned up is learned, though the house is aired every day" {
  with_server(() => {
    fitted = refit_after_boiler_change(turned_up, is_aired: true)
    expect was_adopted(fitted) and number(fitted, "held_back_error") < 0.1

    adopted = model_of("elm")
    expect adopted.version == 2 and 3.8 < adopted.heater_strength < 4.2
  })
}

// ## Held-back days that begin as the heater stops

// Fits a house after a week as `first`, and again after three weeks as `second` and a few days as
// `radiators`, five minutes after its heater stopped. Returns the second fit's last reply.
fn refit_as_heater_stops(first: Model, second: Model) -> Text {
  var home = home_on_timer(first, on_day(8, 0h))
  _ = learn("elm", home.sent())

  home.follow(second, usual_timer, on_day(29, 0h))
  home.follow(radiators, usual_timer, on_day(31, 10h + 5m))
  upload("elm", home.sent(since: on_day(8, 5m)))
  fit("elm")
}

test "a worse model doesn't win because the held-back days begin as the heater stops" {
  with_server(() => {
    fitted = refit_as_heater_stops(radiators, Model { ..radiators, heat_loss: 0.09 })
    expect not was_adopted(fitted) and model_of("elm").version == 1
    expect number(fitted, "held_back_error") > 0.2
    expect number(fitted, "previous_held_back_error") < 0.03
  })
}

test "a better model doesn't lose because the held-back days begin as the heater stops" {
  with_server(() => {
    fitted = refit_as_heater_stops(Model { ..radiators, heat_loss: 0.095 }, radiators)
    expect was_adopted(fitted) and model_of("elm").version == 2
    expect number(fitted, "held_back_error") < 0.1
    expect number(fitted, "previous_held_back_error") > 0.12
  })
}

// ## Held-back days that hardly test the heater

test "a summer's fit doesn't replace a good model" {
  with_server(() => {
    var home = home_on_timer(brick, on_day(9, 0h))
    before = learn("elm", home.sent())
    expect before.version == 1 and is_report_within(:five_percent, before, brick, error_under: 0.03)

    home.change_weather(outdoor: 17.0, sun: 0.5)
    home.follow(brick, unheated, on_day(20, 0h))
    home.follow(brick, Timetable([(6h, 7h)]), on_day(24, 0h))
    home.follow(brick, unheated, on_day(71, 0h))

    upload("elm", home.sent())
    expect fit("elm").contains(`"code":"too_little_heating"`)
    expect model_of("elm") == before
  })
}

test "a house's model is only challenged on held-back days with two hours of heating" {
  with_server(() => {
    var home = home_on_timer(brick, on_day(9, 0h))
    before = learn("elm", home.sent())
    expect before.version == 1 and is_report_within(:five_percent, before, brick, error_under: 0.03)

    heating = each(55m, 1h)
    home.follow(brick, Timetable([(6h, 6h + heating)]), on_day(11, 0h))
    upload("elm", home.sent())
    reply = fit("elm")
    if heating == 1h {
      expect field(reply, "reply") == "fitted"
        and is_report_within(:five_percent, model_of("elm"), brick, error_under: 0.03)
    } else {
      expect reply.contains(`"code":"too_little_heating"`)
      expect model_of("elm") == before
    }
  })
}

test "a first model needs no heating in its held-back days" {
  with_server(() => {
    var home = home_on_timer(brick, on_day(9, 0h))
    home.follow(brick, unheated, on_day(11, 0h))
    first = learn("elm", home.sent())
    expect first.version == 1 and is_report_within(:five_percent, first, brick, error_under: 0.03)
  })
}

test "a heater that has been halved doesn't pass for open windows, and can be learned afresh" {
  with_server(() => {
    var home = Home(0, outdoor: 9.0)
    timer = Timetable([(6h, 8h), (17h, 19h)])
    home.follow(turned_up, timer, on_day(14, 24h))
    before = learn("elm", home.sent())
    expect before.version == 1
      and is_report_within(:five_percent, before, turned_up, error_under: 0.03)

    home.follow(brick, timer, on_day(18, 24h))
    upload("elm", home.sent())
    expect fit("elm").contains(`"code":"heating_unexplained"`)
    expect model_of("elm") == before

    // This is README.md's remedy.
    home.follow(brick, timer, on_day(19, 24h))
    _ = send("a", house_call(4, "forget", "elm"))
    afresh = learn("elm", home.sent(since: on_day(15, 0h)))
    expect is_report_within(:five_percent, afresh, brick, error_under: 0.03)
  })
}
