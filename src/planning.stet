// Works out when to start heating.
import ./forecast
import ./model { is_weather, Model, Room }
import ./readings { MinuteReading }
import ./refusal { Refusal }
import ./stored_heat
import ./units { Celsius, Minute, Power, StepMinutes }

const max_notice = 7 * 24h

// A start time is at least this far off, so that it hasn't passed when the answer arrives.
const delivery_time = 1s

// `indoor` is the temperature now, and `heater` is the setting since the house's newest reading.
pub data Question {
  indoor: Celsius,
  heater: Power,
  target: Celsius,
  wake: Moment,
  forecast: List<forecast.Point>,
  step_minutes: StepMinutes = 1,
}

// `expected` is the temperature at the wake time, if the plan is followed.
pub type Plan =
  | warm_enough(expected: F64)
  | on_time(start: Moment, expected: F64)
  | too_late(start: Moment, expected: F64)

pub spec fn Plan.expected(self) -> F64 {
  match self {
    :warm_enough(expected) | :on_time(_, expected) | :too_late(_, expected) => expected
  }
}

// `readings` are the house's latest, in order of time.
pub fn plan(model: Model, readings: [MinuteReading], question: Question, now: Moment) -> Plan {
  // **Start times** are whole minutes, and never in the past.
  claim if succeeds and (result is :on_time(start, _) | :too_late(start, _)) {
    start >= now and start.micros() % 60_000_000 == 0
  }

  // **Steps.** Every start is a multiple of the thermostat's step past the hour.
  claim if succeeds and (result is :on_time(start, _) | :too_late(start, _)) {
    units.minute_of(start).floor_mod(60) % question.step_minutes == 0
  }

  // Nobody is told that they'll be warm by heating that starts after they wake.
  claim if succeeds and result is :on_time(start, _) { start < question.wake }

  // **On time.** In the question's weather, the start reaches the target, and a step later
  // wouldn't.
  claim if succeeds and result is :on_time(start, expected) {
    minute = units.minute_of(start)
    identical(expected, predicted(model, readings, question, now, minute))
      and expected >= question.target
      and not (predicted(model, readings, question, now, minute + question.step_minutes)
        >= question.target)
  }

  // **Too late.** The house is only given up on if the first step that's left falls short too.
  claim if succeeds and result is :too_late(start, expected) {
    minute = units.minute_of(start)
    earliest_start(now) <= minute < earliest_start(now) + question.step_minutes
      and identical(expected, predicted(model, readings, question, now, minute))
      and not (expected >= question.target)
  }

  // Nobody is left unheated in a house that's expected to be cold, or heated in one that isn't.
  claim if succeeds {
    unheated = predicted(model, readings, question, now, end_of_night(question, now))
    if result is :warm_enough(expected) {
      identical(expected, unheated) and expected >= question.target
    } else {
      not (unheated >= question.target)
    }
  }

  // No question makes the prediction overflow, or come out as NaN.
  claim if succeeds { -104.0 <= result.expected() <= 101_000.0 }

  // Every question about the next week is answered, if its forecast covers the night.
  claim succeeds
    == (now < question.wake
      and question.wake - now <= 168h
      and forecast.covers(question.forecast, earliest_start(now), end_of_night(question, now)))

  if question.wake <= now { fail Refusal.wake_passed }
  if question.wake - now > max_notice { fail Refusal.wake_too_far }

  first = units.minute_of(now + delivery_time) + 1

  // If the wake time is seconds away, there's no whole minute left to heat in.
  minutes_left = max(units.minute_of(question.wake) - first, 0)
  outdoor = forecast.by_minute(question.forecast, first, minutes_left)
  heat = stored_heat.heat_at(model, readings, question.heater, units.minute_of(now))
  room = Room { unheated: question.indoor, heat }
  Tonight { model, room, first, outdoor }.latest_start(question.target, question.step_minutes)
}

// The first whole minute that's over a second away.
spec fn earliest_start(now: Moment) -> Int { (now + 1s).micros().floor_div(60_000_000) + 1 }

spec fn end_of_night(question: Question, now: Moment) -> Int {
  max(question.wake.micros().floor_div(60_000_000), earliest_start(now))
}

// The temperature that the model predicts for the wake time, if heating starts in the minute
// `start`. It's worked out from the question alone, so `plan` can't pass its search other values.
spec fn predicted(
  model: Model,
  readings: [MinuteReading],
  question: Question,
  now: Moment,
  start: Int,
) -> F64 {
  first = earliest_start(now)
  heat = stored_heat.heat_at(model, readings, question.heater, units.minute_of(now))
  outdoor = forecast.temperatures(question.forecast, first, end_of_night(question, now))
  room_after(model, Room { unheated: question.indoor, heat }, outdoor, start - first).indoor()
}

// The room after a minute at each outdoor temperature. The heater is off at first, and then at
// full.
spec fn room_after(model: Model, room: Room, outdoor: [F64], minutes_off: Int) -> Room {
  latest = outdoor.last() else return room
  before = room_after(model, room, outdoor[..outdoor.size - 1], minutes_off)
  stepped(model, before, latest, if outdoor.size <= minutes_off { 0.0 } else { 1.0 })
}

// A start at the wake time or after it leaves the heater off all night, whenever it is.
proof fn late_starts_give_no_heat(model: Model, room: Room, outdoor: [F64], one: Int, other: Int) {
  require one >= outdoor.size, other >= outdoor.size
  claim identical(room_after(model, room, outdoor, one), room_after(model, room, outdoor, other))

  if outdoor.size > 0 {
    late_starts_give_no_heat(model, room, outdoor[..outdoor.size - 1], one, other)
  }
}

fn stepped(model: Model, room: Room, outdoor: F64, heater: Power) -> Room {
  var next = room
  model.step(edit next, outdoor, heater)
  next
}

// The minutes in which heating could start. `outdoor` has an item for each, up to the wake time.
data Tonight { model: Model, room: Room, first: Minute, outdoor: List<F64> }

spec fn Tonight.is_in_range(self) -> Bool {
  @room.is_in_range() and every outdoor in @outdoor { is_weather(outdoor) }
}

spec fn Tonight.predicted(self, start: Int) -> F64 {
  room_after(@model, @room, @outdoor, start - @first).indoor()
}

// Returns the temperature at the wake time, if the heater is off until `start` and then at full.
fn Tonight.indoor_at_wake(self, start: Minute) -> F64 {
  claim identical(result, @predicted(start))
  claim if @is_in_range() { -104.0 <= result <= 101_000.0 }

  var room = @room
  for offset, outdoor in @outdoor {
    invariant identical(room, room_after(@model, @room, @outdoor[..offset], start - @first))
    invariant if @is_in_range() { room.is_in_range() }

    @model.step(edit room, outdoor, if @first + offset < start { 0.0 } else { 1.0 })
  }

  room.indoor()
}

fn Tonight.wake(self) -> Minute { @first + @outdoor.size }

fn Tonight.is_warm(self, start: Minute, target: Celsius) -> Bool {
  @indoor_at_wake(start) >= target
}

fn Tonight.latest_start(self, target: Celsius, step: StepMinutes) -> Plan {
  // The start is a step that's still to come. If it's on time, it's before the wake time.
  claim if result is :on_time(start, _) | :too_late(start, _) {
    minute = units.minute_of(start)
    start == units.start_of(minute) and minute >= @first and minute % step == 0
  }

  claim if result is :on_time(start, _) { units.minute_of(start) < @wake() }

  // **On time.** The start reaches the target, and a step later wouldn't.
  claim if result is :on_time(start, expected) {
    minute = units.minute_of(start)
    identical(expected, @predicted(minute))
      and expected >= target
      and not (@predicted(minute + step) >= target)
  }

  // **Too late.** The house is only given up on if the first step that's left falls short too.
  claim if result is :too_late(start, expected) {
    minute = units.minute_of(start)
    @first <= minute < @first + step
      and identical(expected, @predicted(minute))
      and not (expected >= target)
  }

  // Nobody is left unheated in a house that's expected to be cold.
  claim if result is :warm_enough(expected) {
    identical(expected, @predicted(@wake())) and expected >= target
  }

  if @is_warm(@wake(), target) { return :warm_enough(@indoor_at_wake(@wake())) }

  // Searching only the steps that are left rounds a start down, but never into the past.
  var early = @first.round_up(step), late = @wake().round_up(step)
  if not @is_warm(early, target) {
    return :too_late(units.start_of(early), @indoor_at_wake(early))
  }

  proof late_starts_give_no_heat(@model, @room, @outdoor, late - @first, @outdoor.size)
  while late - early > step {
    invariant @first <= early < late < @wake() + step and early % step == 0 and late % step == 0
    invariant @predicted(early) >= target and not (@predicted(late) >= target)

    middle = early + (late - early) / step / 2 * step
    if @is_warm(middle, target) { early = middle } else { late = middle }
  }

  prove late == early + step
  :on_time(units.start_of(early), @indoor_at_wake(early))
}
