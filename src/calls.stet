// Carries out each call, and returns its reply or fails with a Refusal.
import cores
import error
import server/rules
import server/saved_state
import ./calibration { Calibration }
import ./fitting { Round }
import ./house { House }
import ./model { Model }
import ./nights
import ./planning
import ./protocol { Fitted, HistoryCall, Progress, Reply, rounded_error, Saved, StartCall }
import ./readings { MinuteReading }
import ./refusal { Refusal }
import ./state { database, State }
import ./stored_heat
import ./units

pub fn save_history(call: HistoryCall) -> Reply {
  // **Confirmation.** The client only hears `saved` once a change has put the readings on disk.
  claim if succeeds {
    change returned _ and State.save_readings(_, call.house, _, _) returned _
  }

  claim before State.save_readings(_, _, added, _) {
    identical(added, call.readings.map(reading => reading.to_saved()))
  }

  readings = call.readings.map(reading => reading.to_saved())
  readings_held = change((state, tx) => {
    state.save_readings(call.house, readings, tx.now)
    state.minute_count(call.house)
  })

  :saved(Saved { readings_held })
}

pub fn forget(house: Str) -> Reply {
  change((state, tx) => {
    tx.allow_when_full()
    state.forget(house)
  })

  :forgotten
}

pub fn show_model(house: Str) -> Reply {
  :model(protocol.model_report(database.state().current_model(house)))
}

// This reads only what's already saved, so it never waits.
pub fn plan_start(call: StartCall) -> Reply uses Clock.now, saved_state.Store.state {
  // The plan is for the call's own question, at the time that the clock gave.
  claim before planning.plan(_, _, question, now) {
    identical(question, call.question()) and last Clock.now returned now
  }

  // It uses the house's saved model and readings, and calibrates that model only if it's asked to.
  claim before planning.plan(model, readings, _, now) {
    last State.current_model(_, call.house) returned rated
      and (if call.calibrate {
        last calibration.from_nights returned found
          and identical(model, found.applied_to(rated.model))
      } else {
        identical(model, rated.model)
      })
      and last State.minute_readings_reaching(_, call.house, oldest) returned recent
      and identical(readings, recent)
      and oldest == stored_heat.oldest_remembered(model, units.minute_of(now))
  }

  // The client is told of that plan, of the saved model, and of a calibration if it asked for one.
  claim before protocol.start_answer(plan, target, rated, calibrated, _) {
    identical(target, call.target)
      and last planning.plan returned made
      and identical(plan, made)
      and last State.current_model(_, call.house) returned current
      and identical(rated, current)
      and (calibrated is not none) == call.calibrate
  }

  claim before protocol.start_answer(_, _, _, calibrated, _) {
    if calibrated is some(told) {
      last calibration.from_nights returned found and identical(told, found)
    }
  }

  // It's told of a guess by the plan's own readings and time, and the saved model's lag.
  claim before protocol.start_answer(_, _, rated, _, is_heat_guessed) {
    last planning.plan(_, recent, _, now) returned _
      and is_heat_guessed == stored_heat.is_heat_guessed(rated.model, recent, units.minute_of(now))
  }

  claim if succeeds {
    last protocol.start_answer returned answer and identical(result, Reply.start(answer))
  }

  (saved, now) = (database.state(), Clock.now())
  rated = saved.current_model(call.house)
  calibrated = if call.calibrate { calibrate(saved, call, rated.model, now) } else { none }
  model = calibrated?.applied_to(rated.model) else rated.model
  minute = units.minute_of(now)
  readings =
    saved.minute_readings_reaching(call.house, stored_heat.oldest_remembered(model, minute))
  plan = planning.plan(model, readings, call.question(), now)
  is_heat_guessed = stored_heat.is_heat_guessed(rated.model, readings, minute)
  :start(protocol.start_answer(plan, call.target, rated, calibrated, is_heat_guessed))
}

// These readings aren't shared with the plan. How they merge may depend on where they begin, and a
// factor of 1 has to give the same plan as no calibration.
fn calibrate(saved: State, call: StartCall, model: Model, now: Moment) -> Calibration {
  (minute, wake) = (units.minute_of(now), units.minute_of(call.wake))
  readings = saved.minute_readings_reaching(call.house, nights.oldest_needed(model, minute, wake))
  calibration.from_nights(nights.recent(model, readings, minute, wake))
}

// Calls `report` after each round.
pub fn fit(house: Str, report: fn(Progress)) -> Reply {
  // The house's readings are read once, and split once.
  claim before State.minute_readings(_, _) { not State.minute_readings called }
  claim before fitting.split(readings) {
    not fitting.split called
      and any State.minute_readings(_, name) returned saved {
        name == house and identical(readings, saved)
      }
  }

  // **Training.** A round is given just the older days, and what an earlier round made of them.
  claim before fitting.run_round(training, _) {
    any fitting.split returned days { identical(training, days.training) }
  }

  claim before fitting.run_round(_, previous) {
    if previous is some(known) {
      any fitting.run_round returned round { identical(known, round) }
    }
  }

  // A round's model is judged on the days that were held back from it.
  claim before State.consider(_, name, _, _, judged) {
    name == house and any fitting.split returned days { identical(judged, days) }
  }

  claim before State.consider(_, _, _, candidate, _) {
    any fitting.run_round returned round { identical(candidate, round.model) }
  }

  // The client only hears `fitted` once the verdict is on disk.
  claim if succeeds { change returned _ and State.consider returned _ }

  (seen, readings) = snapshot(house)
  days = compute(() => fitting.split(readings))

  var latest: Round? = none
  for _ in 0..fitting.rounds {
    round = compute(() => fitting.run_round(days.training, latest))
    latest = round
    report(Progress {
      round: round.number,
      rounds: fitting.rounds,
      training_error: rounded_error(round.training_error),
      minutes_set_aside: round.minutes_set_aside,
    })
  }

  candidate = latest?.model else panic("there's at least one round")
  (verdict, current) = change((state, _) => {
    (state.consider(house, seen, candidate, days), state.current_model(house))
  })

  :fitted(Fitted {
    adopted: verdict.is_adopted,
    held_back_error: rounded_error(verdict.error),
    previous_held_back_error: verdict.previous_error.map(degrees => rounded_error(degrees)),
    model: protocol.model_report(current),
  })
}

// A house may have millions of readings to merge, and a start mustn't wait for that.
fn snapshot(house: Str) -> (House, List<MinuteReading>) {
  saved = database.state()
  (saved.house(house), compute(() => saved.minute_readings(house)))
}

// Runs `work` on a helper thread, so that this one can go on answering.
fn compute<T: Copy + Owned>(work: pure fn() -> T fails Refusal) -> T {
  cores.compute(() => work()) else fail Refusal.busy
}

// Runs `apply` on a draft of the State, and returns once its edits are on disk.
fn change<T: Copy + Owned>(
  apply: pure fn(edit State, edit saved_state.Tx) -> T fails Refusal uses nothing,
) -> T {
  claim if succeeds { saved_state.Database.change returned _ }

  database.change(
    rules.no_caller(),
    (state, tx) => apply(edit state, edit tx),
  ) catch error.Error(e) {
    Log.line("can't save a change: {e}")
    fail if e.had_no_effect() { Refusal.not_saved } else { Refusal.maybe_saved }
  }
}
