// What a fit reports, and what it learns of a house.
import json
import random
import server/scenarios
import ../main { with_server }
import ../model { Model }
import ../protocol { ModelReport }
import ../simulation { any_house, as_sent, brick, Home, on_day, radiators, Simulation, usual_timer }
import ../tolerance { Tolerance }
import ./gateway { fit, fit_call, house_call, learn, model_of, send, StartRequest, upload }
import ./homes { home_on_timer, thick_slab }
import ./replies { field, is_report_within, number, was_adopted }

with scenarios

test "a fit reports each round, and then its error on the held-back days" {
  with_server(() => {
    upload("elm", Simulation { airing_minutes: 30 }.sent())
    replies = send("a", fit_call(2, "elm")).lines().map(line => json.parse(line))
    expect replies.size == 5 and replies.all(reply => reply.at("id").int() == 2)
    expect replies[..4].map(reply => reply.at("round").int()) == [1, 2, 3, 4]
    expect replies[3].at("minutes_set_aside").int() >= 4 * 30
    expect replies[3].at("training_error").float() < replies[0].at("training_error").float()
    expect replies[4].at("adopted").bool() and 0.05 < replies[4].at("held_back_error").float() < 0.1
    expect is_report_within(:five_percent_loose_lag, model_of("elm"), brick)
  })
}

test "the held-back days judge a model, and have no part in fitting it" {
  with_server(() => {
    readings = Simulation {}.sent()
    shaky = Simulation { noise: 0.3 }.sent().last_items(2 * 144 + 1)
    upload("steady", readings)
    upload("shaky", readings + shaky)
    for house in ["steady", "shaky"] { _ = fit(house) }

    (first, second) = (model_of("steady"), model_of("shaky"))
    expect second.held_back_error > 3.0 * first.held_back_error
    expect ModelReport { ..second, held_back_error: first.held_back_error } == first
  })
}

test "a fit says what it lacks" {
  with_server(() => {
    expect field(send("a", fit_call(1, "elm")), "code") == "unknown_house"
    upload("elm", Simulation { days: 3 }.sent())
    expect field(fit("elm"), "code") == "too_little_history"
    upload("elm", Simulation { has_heating: false }.sent())
    expect field(fit("elm"), "code") == "too_little_heating"
    expect field(send("a", house_call(1, "model", "elm")), "code") == "no_model"
  })
}

// ## Where a history begins and ends

test "an exact model's error is near zero, at whatever hour the readings end" {
  set_time_limit(120s)
  with_server(() => {
    upload("elm", home_on_timer(radiators, on_day(8, 1h * each(0..24) + each(0m, 5m))).sent())
    fitted = fit("elm")
    expect was_adopted(fitted) and number(fitted, "held_back_error") < 0.03
  })
}

test "a house is learned though its first reading comes just after the heater stops" {
  with_server(() => {
    (truth, allowed, newest) = each(
      (radiators, Tolerance.five_percent, on_day(9, 10h + 5m)),
      (thick_slab, Tolerance.ten_percent, on_day(9, 10h + 5m)),
      (radiators, Tolerance.five_percent, on_day(8, 11h + 5m)),
    )

    upload("elm", home_on_timer(truth, newest).sent(since: on_day(4, 10h + 5m)))
    fitted = fit("elm")
    expect is_report_within(allowed, model_of("elm"), truth)
    expect number(fitted, "held_back_error") < 0.03
  })
}

// The house that takes as long to cool as this one's heater takes to warm up, and the other way
// round.
fn twin_of(house: Model) -> Model {
  heat_loss = 60.0 / house.lag_minutes
  Model {
    heat_loss,
    heater_strength: house.heater_strength * heat_loss / house.heat_loss,
    lag_minutes: 60.0 / house.heat_loss,
  }
}

test "a drafty house with a slow heater isn't taken for its twin" {
  with_server(() => {
    usual = Model { heat_loss: 0.22, heater_strength: 9.0, lag_minutes: 160.0 }
    (truth, swing) = each((usual, 0.0), (usual, 4.0), (twin_of(usual), 4.0))
    var home = Home(0, outdoor: 4.0, swing: swing)
    home.follow(truth, usual_timer, on_day(7, 0h))
    upload("elm", home.sent(since: each(0, on_day(2, 10h + 5m))))
    _ = fit("elm")
    expect is_report_within(:five_percent, model_of("elm"), truth)
  })
}

// The shortest history that's enough has two days to hold back, two to train on, and the five
// minutes between them. With that one, setting anything aside would get the fit refused.
test "any home that follows its model is learned, wherever its readings begin and end" (seed: u16) {
  set_time_limit(120s)
  with_server(() => {
    swing = each(0.0, 4.0)
    var rng = random.new(seed), home = Home(0, outdoor: 4.0, swing: swing)
    truth = any_house(edit rng)
    oldest = 1440 + 5 * rng.below(288)
    home.run_at_random(truth, oldest + 4 * 1440 + 5 + each(0, 5 * rng.below(288)), edit rng)

    upload("elm", home.sent(since: oldest))
    fitted = fit("elm")
    expect number(fitted, "held_back_error") < 0.03

    // In steady weather, a house and its twin give the same readings, and the quicker heater wins.
    found = model_of("elm")
    has_quicker_twin = swing == 0.0 and truth.heat_loss * truth.lag_minutes > 60.0
    expect is_report_within(:five_percent, found, truth)
      or (has_quicker_twin and is_report_within(:five_percent, found, twin_of(truth)))
  })
}

// ## Histories in which little changes

const held_at_20 = Simulation { days: 10, minutes_per_reading: 5, noise: 0.03, night_setting: 20.0 }

test "a house that's held at one temperature, or whose heater never stops, isn't given a guess" {
  with_server(() => {
    underheated = Model { heat_loss: 0.07, heater_strength: 0.8, lag_minutes: 150.0 }
    house = Simulation { ..held_at_20, truth: each(brick, underheated) }
    upload("elm", as_sent(house.settled_readings()))
    expect fit("elm").contains(`"code":"too_steady"`)
    question = StartRequest(indoor: 17.0, target: 20.0, wake: Clock.now() + 10h, outdoor: 2.0)
    expect field(question.ask(), "code") == "no_model"
  })
}

test "a right model isn't lost when the house is held at one temperature for two months" {
  with_server(() => {
    _ = learn("elm", Simulation {}.sent())

    later = Simulation { ..held_at_20, first_day: 6, days: 62 }.settled_readings()
    upload("elm", as_sent(later))
    _ = fit("elm")
    expect is_report_within(:five_percent_loose_lag, model_of("elm"), brick)
  })
}
