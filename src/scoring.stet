// Runs a model over a house's past readings, to see how well it would have predicted them.
import ./model { Model, Room }
import ./readings { is_gap }
import ./sampling { Sample, usable_minutes_before }
import ./stored_heat { LeadIn }

// Models are fitted and judged on predictions up to this far ahead, which is a long preheat. Much
// shorter ones would mostly measure the sensor's noise.
pub const horizon_minutes = 240

// Calls `visit` with the position and the prediction of each sample that has usable minutes before
// it. The prediction starts again from a measured temperature whenever it has run for `horizon`.
pub fn replay(
  model: Model,
  lead_in: LeadIn,
  samples: [Sample],
  horizon: Int,
  visit: fn(Size, Room),
) {
  first = samples.first() else return
  var room = Room {
    unheated: first.reading.indoor,
    heat: lead_in.heat_at_first(model, first.reading),
  }

  var started = first.reading.minute
  for at in 1..samples.size {
    (from, to) = (samples[at - 1].reading, samples[at].reading)
    minutes = to.minute - from.minute
    if is_gap(minutes) {
      room.heat = to.heater
    } else {
      outdoor = (from.outdoor + to.outdoor) / 2.0
      for _ in 0..minutes { model.step(edit room, outdoor, to.heater) }
    }

    is_usable = usable_minutes_before(samples, at) > 0
    if is_usable { visit(at, room) }
    if not is_usable or to.minute - started >= horizon {
      // Over a summer, the heat would fade into subnormal floats, which are very slow.
      room = Room { unheated: to.indoor, heat: if room.heat < 1e-12 { 0.0 } else { room.heat } }
      started = to.minute
    }
  }
}

// Returns the root mean square of the model's misses in degrees, or none if it has nothing to
// predict.
pub fn error(model: Model, lead_in: LeadIn, samples: [Sample]) -> F64? {
  var squares = 0.0, count = 0
  replay(model, lead_in, samples, horizon_minutes, (at, room) => {
    squares += (samples[at].reading.indoor - room.indoor()).powi(2)
    count += 1
  })

  if count == 0 { none } else { (squares / F64(count)).sqrt() }
}
