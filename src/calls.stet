// Carries out each call, and returns its reply or fails with a Refusal.
import error
import server/rules
import ./protocol { HistoryCall, Reply, Saved }
import ./refusal { Refusal }
import ./state { database, State }

pub fn save_history(call: HistoryCall) -> Reply {
  readings = call.readings.map(reading => reading.to_reading())
  readings_held = change((state, now) => {
    state.add_readings(call.house, readings, now)
    state.reading_count(call.house)
  })

  :saved(Saved { readings_held })
}

// Runs `apply` on a draft of the State, and returns once its edits are on disk.
fn change<T: Copy + Owned>(
  apply: pure fn(edit State, Moment) -> T fails Refusal uses nothing,
) -> T {
  database.change(
    rules.no_caller(),
    (state, tx) => apply(edit state, tx.now),
  ) catch error.Error(e) {
    Log.line("can't save a change: {e}")
    fail if e.had_no_effect() { Refusal.not_saved } else { Refusal.maybe_saved }
  }
}
