// A start counts the heat that's on its way, and says when that's a guess.
import random
import server/scenarios
import ../main { with_server }
import ../model { Model }
import ../readings { SentReading }
import ../simulation { as_sent, brick, cabin, Home, on_day, Simulation, Timetable }
import ../units
import ./gateway { history_call, learn, send, StartRequest, this_minute, upload, wait_until }
import ./homes {
  day_at, early_timer, first_midnight, fitted_home, learn_slab, mild_readings, silenced, slab,
  small_house, turned_up,
}
import ./replies { field, is_about, is_guessed, model_in, number, saved, start_in, starts_near }

with scenarios

// Returns how long before a wake time that's eight hours away the heating has to start.
fn preheating(indoor: F64, target: F64, heater: F64) -> Duration {
  wake = this_minute() + 8h
  answer = StartRequest(indoor, target, wake, outdoor: 4.0, heater).ask()
  expect field(answer, "outcome") == "on_time"
  wake - start_in(answer)
}

test "a heater that has just come on hasn't warmed the floor yet" {
  with_server(() => {
    learn_slab(:first_ten_hours)
    expect is_about(preheating(indoor: 19.0, target: 20.0, heater: each(1.0, 0.0)), 373m)
  })
}

test "a heater that has just stopped has left the floor warm" {
  with_server(() => {
    learn_slab(:last_ten_hours)
    expect is_about(preheating(indoor: 22.0, target: 21.0, heater: 0.0), 70m)
  })
}

test "a heater that has just come on doesn't hide a shortfall" {
  with_server(() => {
    learn_slab(:first_ten_hours)
    wake = this_minute() + 8h
    answer = StartRequest(indoor: 19.0, target: 22.0, wake, outdoor: 4.0, heater: 1.0).ask()
    expect field(answer, "outcome") == "too_late"
    expect (number(answer, "expected") - 21.47).abs() <= 0.05
    expect (number(answer, "shortfall") - 0.53).abs() <= 0.05
  })
}

test "the call's heater counts from the newest reading, and by itself if that's too old" {
  with_server(() => {
    (age, wanted) = each((60m, 324m), (120m, 217m))
    learn_slab(:first_ten_hours, age)
    expect is_about(preheating(indoor: 19.0, target: 20.0, heater: 1.0), wanted)
  })
}

test "a start counts the heating before a reading that says that the heater has just stopped" {
  with_server(() => {
    learn_slab(:last_ten_hours)
    scenarios.wait(30s)
    wake = this_minute() + 8h
    question = StartRequest(indoor: 22.0, target: 21.0, wake, outdoor: 4.0, heater: 0.0).line()
    before = send("a", question)

    stopped = SentReading { at: this_minute() + 20s, indoor: 22.0, outdoor: 4.0, heater: 0.0 }
    expect send("a", history_call(1, "elm", [stopped])) == saved(1, 7 * 288 + 1)
    expect send("a", question) == before
  })
}

// A time for which the heater stays on or off, in steps of five minutes.
data Spell { steps: u8, is_on: Bool }
type Spells = List<Spell> where it.size <= 8
type ReadingAge = Int where 0 <= it <= 90
type Percent = Int where 5 <= it <= 95

// The heater switches as it likes until the newest reading, and may switch again just after it.
test "a home that behaves as its model says gets warm on time, whatever its heater has been doing" (
  spells: Spells,
  age: ReadingAge,
  is_on: Bool,
  share: Percent,
) {
  with_server(() => {
    house = Simulation { ..small_house, truth: each(brick, cabin, slab) }
    truth = model_in(learn("elm", house.sent()))

    now = this_minute()
    minutes = spells.sum(spell => 5 * Int(spell.steps)) + age
    var home = Home(units.minute_of(now) - minutes, outdoor: 4.0)
    for spell in spells { home.run(truth, 5m * Int(spell.steps), spell.is_on) }
    upload("elm", home.sent())
    home.run(truth, 1m * age, is_on)

    // The target takes some heating, but is within reach.
    wake = now + 8h
    (coldest, warmest) = (home.indoor_at(wake, truth, wake), home.indoor_at(wake, truth, now))
    target = coldest + (warmest - coldest) * F64(share) / 100.0

    heater = if is_on { 1.0 } else { 0.0 }
    answer = StartRequest(home.indoor, target, wake, outdoor: 4.0, heater).ask()
    expect field(answer, "outcome") == "on_time"
    expect home.indoor_at(wake, truth, start_in(answer)) > target - 0.03
    expect home.indoor_at(wake, truth, start_in(answer) + 3m) < target
  })
}

// ## Heat that's a guess

test "a floor-heated home is told of the guess just after a gap, until the gap is filled" {
  with_server(() => {
    floor = Model { heat_loss: 0.05, heater_strength: 2.0, lag_minutes: 150.0 }
    var home = Home(units.minute_of(first_midnight), outdoor: 9.0)
    home.follow(floor, Timetable([(3h, 7h), (15h, 19h)]), on_day(20, 22h))

    _ = learn("elm", home.sent()[..14 * 288 + 1])
    var readings = silenced(home, [20], 15h, 22h)
    readings[readings.size - 1].heater = 4.0 / 7.0
    upload("elm", readings)

    question = StartRequest.after(readings, target: 21.0, wake: day_at(21, 7h))
    answer = question.ask()
    expect starts_near(answer, day_at(21, 5h + 24m)) and is_guessed(answer)
    for (target, outcome) in [(20.0, "warm_enough"), (21.0, "on_time"), (40.0, "too_late")] {
      for (calibrate, step) in [(false, 1), (false, 15), (true, 1), (true, 60)] {
        reply = StartRequest { ..question, target, calibrate }.in_steps(step).ask()
        expect field(reply, "outcome") == outcome and is_guessed(reply)
      }
    }

    upload("elm", home.sent())
    filled = question.ask()
    expect starts_near(filled, day_at(21, 4h + 20m)) and not is_guessed(filled)
  })
}

test "the heat is a guess for five lags after a gap, and once the newest reading is over 90 minutes old" {
  with_server(() => {
    var home = fitted_home()
    home.follow(turned_up, early_timer, on_day(20, 22h))
    (from, to, wanted) = each(
      (18h, 20h, true),
      (18h, 19h + 50m, false),
      (20h + 25m, 24h, true),
      (20h + 30m, 24h, false),
    )
    upload("elm", silenced(home, [20], from, to))
    wait_until(day_at(20, 22h))

    answer = StartRequest.after(home.sent(), target: 21.0, wake: day_at(21, 7h)).ask()
    expect starts_near(answer, day_at(21, 5h + 59m)) and is_guessed(answer) == wanted
  })
}

// The gateway is silent for 95 minutes to four days, until recently, now or later. The heater goes
// on switching meanwhile, and the gateway's clock may be a reading ahead.
test "a home is warm on time unless it's told of a guess, and is only told after a silence" (
  seed: u16,
) {
  set_time_limit(120s)
  with_server(() => {
    var rng = random.new(seed)
    house = Simulation { ..small_house, truth: [brick, cabin, slab][rng.below(3)] }
    truth = model_in(learn("elm", house.sent()))

    now = units.minute_of(this_minute())
    var home = Home(now - 6 * 1440, outdoor: 4.0)
    home.run_at_random(truth, now, edit rng)
    end = now + 5 - 5 * rng.below([3, 30, 200][rng.below(3)])
    last_before = end - 95 - 5 * rng.below([12, 1152][rng.below(2)])
    ahead = mild_readings(if rng.below(2) == 0 { [now + 5] } else { [] })
    heard = home.readings.filter(it => not (last_before < it.minute < end))
    _ = send("a", history_call(1, "elm", as_sent(heard) + ahead))

    wake = this_minute() + 8h
    (coldest, warmest) =
      (home.indoor_at(wake, truth, wake), home.indoor_at(wake, truth, this_minute()))
    target = coldest + (warmest - coldest) * (0.1 + 0.8 * rng.float())
    answer = StartRequest(home.indoor, target, wake, outdoor: 4.0, heater: 0.0).ask()

    // The lag is only reported to a tenth of a minute.
    lags = F64(now - end) / truth.lag_minutes
    if end > now {
      expect is_guessed(answer) == (now - last_before > 90)
    } else if (lags - 5.0).abs() > 0.05 {
      expect is_guessed(answer) == (lags < 5.0)
    }

    // Under 1% of a guess is left after five lags.
    if end <= now and not is_guessed(answer) {
      expect home.indoor_at(wake, truth, start_in(answer)) > target - 0.05
      expect home.indoor_at(wake, truth, start_in(answer) + 3m) < target + 0.02
    }
  })
}
