// Finds the stretches of a history that look like open windows, where the house nears the outdoor
// temperature far faster than its model can explain.
import ./model { Model }
import ./readings { is_faulty, MinuteReading }
import ./sampling { Sample, samples_of }
import ./scoring
import ./stored_heat { LeadIn }
import ./units { Minute }

// One reading's change is mostly noise, so they're judged over spans of at least this long.
const span_minutes = 30

// A room rebounds after a window is shut, because its walls are still warm.
const recovery_minutes = 60

// A real house strays from its model by this many degrees with its windows shut.
const min_drop = 0.1

// A drafty house can lose a little more than usual with its windows shut.
const min_share_of_usual_loss = 0.25

// An unexplained rise of more than this is a faulty sensor, and would spoil a fit just as much.
const max_rise = 5.0

// For normal noise, six times the median miss is four standard deviations.
const min_multiple_of_usual_miss = 6.0

// A house that follows its model closely needs none of those allowances. A miss toward the outdoor
// temperature is a window if it's this many degrees, and this many times any miss the other way.
const min_clear_miss = 0.04
const min_multiple_of_other_misses = 3.0

// `drop` is how many more degrees the house lost than the model predicts, and `usual_loss` is how
// many the model has it lose to the outdoors.
data Span { from: Minute, to: Minute, drop: F64, usual_loss: F64 }

// Returns the readings as samples, with those in or just after an open window set aside.
pub fn set_aside(model: Model, lead_in: LeadIn, readings: [MinuteReading]) -> List<Sample> {
  whole = samples_of(readings)
  steps = steps_of(model, lead_in, whole)
  spans = List.filled_by(steps.size, first => first_span(steps[first..]))
  allowance = max(min_drop + sensor_step(readings), min_multiple_of_usual_miss * median_rise(spans))
  worst_other_miss = spans.map(span => -span.miss_toward_outdoors()).max() else 0.0

  var wide = copy whole, narrow = copy whole
  for first, span in spans {
    if span.looks_like_window(allowance, worst_other_miss) or span.drop < -max_rise {
      set_aside_between(edit wide, span.from, span.to + recovery_minutes)
      (from, to) = span.core(steps[first..])
      set_aside_between(edit narrow, from, to)
    }
  }

  // It's safer to leave out the time around a window too. But that can use up a house that's aired
  // many times a day, or for most of the time that it's heated.
  leaves_enough = 2 * sampling.usable_minutes(wide) >= sampling.usable_minutes(whole)
    and 4.0 * sampling.heating_minutes(wide) >= sampling.heating_minutes(whole)
  if leaves_enough { wide } else { narrow }
}

fn set_aside_between(edit samples: [Sample], from: Minute, to: Minute) {
  first = samples.partition_point(sample => sample.reading.minute < from)
  for edit sample in samples[first..] {
    if sample.reading.minute > to { break }
    sample.is_set_aside = true
  }
}

// Whether the model would itself set aside every sample that's set aside.
pub spec fn agrees_to_set_aside(model: Model, lead_in: LeadIn, samples: [Sample]) -> Bool {
  own = set_aside(model, lead_in, samples.map(sample => sample.reading))
  every at in 0..samples.size {
    if samples[at].is_set_aside { own[at].is_set_aside }
  }
}

// Noise goes both ways and a window only one, so the rises measure the noise even if a window was
// open most of the time.
fn median_rise(spans: [Span]) -> F64 {
  rises = spans.filter(span => span.drop < 0.0).map(span => -span.drop).sorted_by(rise => rise)
  if rises.is_empty() { 0.0 } else { rises[rises.size / 2] }
}

// Returns the smallest change that the sensor reports. Rounding can add that much to any drop.
fn sensor_step(readings: [MinuteReading]) -> F64 {
  var changes = List<F64>()
  for at in 1..readings.size {
    (from, to) = (readings[at - 1].indoor, readings[at].indoor)
    if not is_faulty(from) and not is_faulty(to) { changes.push((to - from).abs()) }
  }

  changes.filter(change => change > 0.0).min() else 0.0
}

// A window warms a house that's colder than the outdoors.
fn Span.miss_toward_outdoors(self) -> F64 {
  if @usual_loss < 0.0 { -@drop } else { @drop }
}

fn Span.looks_like_window(self, allowance: F64, worst_other_miss: F64) -> Bool {
  clear_miss = max(min_clear_miss, min_multiple_of_other_misses * worst_other_miss)
  if @miss_toward_outdoors() > clear_miss { return true }

  @drop > allowance and @drop > min_share_of_usual_loss * @usual_loss
}

// Returns when the drop happened, apart from its first and last tenths. The steps begin with this
// span's.
fn Span.core(self, steps: [Span]) -> (Minute, Minute) {
  var from = @from, share = 0.0
  for step in steps {
    share += step.drop / @drop
    if share < 0.1 { from = step.to }
    if share > 0.9 { return (from, step.to) }
  }

  panic("a span's steps add up to its drop")
}

// Returns a span from the sample before, for each sample that has a prediction.
fn steps_of(model: Model, lead_in: LeadIn, samples: [Sample]) -> List<Span> {
  var steps = List<Span>()
  scoring.replay(model, lead_in, samples, 0, (at, room) => {
    (from, to) = (samples[at - 1].reading, samples[at].reading)
    hours = F64(to.minute - from.minute) / 60.0
    steps.push(Span {
      from: from.minute,
      to: to.minute,
      drop: room.indoor() - to.indoor,
      usual_loss: model.heat_loss * (from.indoor - from.outdoor) * hours,
    })
  })

  steps
}

// Joins the first steps into a span of `span_minutes`, or a shorter one if a gap or the end of the
// history cuts it off.
fn first_span(steps: [Span]) -> Span {
  var span = steps[0]
  for step in steps[1..] {
    if span.to - span.from >= span_minutes or step.from != span.to { break }
    span.to = step.to
    span.drop += step.drop
    span.usual_loss += step.usual_loss
  }

  span
}
