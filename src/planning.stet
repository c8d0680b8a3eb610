// Works out when to start heating.
import ./forecast
import ./history
import ./model { Model, Room }
import ./refusal { Refusal }
import ./units { Celsius, Minute, Power, Reading }

const max_notice = 7 * 24h

// A start time is at least this far off, so that it hasn't passed when the answer arrives.
const delivery_time = 1s

// `indoor` is the temperature now, and `heater` is the setting since the house's newest reading.
pub data Question {
  indoor: Celsius,
  heater: Power,
  target: Celsius,
  wake: Moment,
  forecast: List<forecast.Point>,
}

// `expected` is the temperature at the wake time, if the plan is followed.
pub type Plan =
  | warm_enough(expected: F64)
  | on_time(start: Moment, expected: F64)
  | too_late(start: Moment, expected: F64)

// `readings` are the house's latest, in order of time.
pub fn plan(model: Model, readings: [Reading], question: Question, now: Moment) -> Plan {
  // **Start times** are whole minutes, and never in the past.
  claim if succeeds and (result is :on_time(start, _) | :too_late(start, _)) {
    start >= now and start.micros() % 60_000_000 == 0
  }

  // Nobody is told that they'll be warm by heating that starts after they wake.
  claim if succeeds and result is :on_time(start, _) { start < question.wake }

  if question.wake <= now { fail Refusal.wake_passed }
  if question.wake - now > max_notice { fail Refusal.wake_too_far }

  first = units.minute_of(now + delivery_time) + 1

  // If the wake time is seconds away, there's no whole minute left to heat in.
  minutes_left = max(units.minute_of(question.wake) - first, 0)
  outdoor = forecast.by_minute(question.forecast, first, minutes_left)
  heat = history.heat_at(model, readings, question.heater, units.minute_of(now))
  room = Room { unheated: question.indoor, heat }
  Night { model, room, first, outdoor }.latest_start(question.target)
}

// The minutes in which heating could start. `outdoor` has an item for each, up to the wake time.
data Night { model: Model, room: Room, first: Minute, outdoor: List<F64> }

// Returns the temperature at the wake time, if the heater is off until `start` and then at full.
fn Night.indoor_at_wake(self, start: Minute) -> F64 {
  var room = @room
  for offset, outdoor in @outdoor {
    @model.step(edit room, outdoor, if @first + offset < start { 0.0 } else { 1.0 })
  }

  room.indoor()
}

fn Night.wake(self) -> Minute { @first + @outdoor.size }

fn Night.is_warm(self, start: Minute, target: Celsius) -> Bool { @indoor_at_wake(start) >= target }

fn Night.latest_start(self, target: Celsius) -> Plan {
  // **On time.** The start reaches the target, and a minute later wouldn't.
  claim if result is :on_time(start, expected) {
    minute = units.minute_of(start)
    identical(expected, @indoor_at_wake(minute))
      and expected >= target
      and not (@indoor_at_wake(minute + 1) >= target)
  }

  // **Too late.** The house is only given up on if the earliest start falls short too.
  claim if result is :too_late(start, expected) {
    start == units.start_of(@first)
      and identical(expected, @indoor_at_wake(@first))
      and not (expected >= target)
  }

  // Nobody is left unheated in a house that's expected to be cold.
  claim if result is :warm_enough(expected) {
    identical(expected, @indoor_at_wake(@wake())) and expected >= target
  }

  if @is_warm(@wake(), target) { return :warm_enough(@indoor_at_wake(@wake())) }
  if not @is_warm(@first, target) {
    return :too_late(units.start_of(@first), @indoor_at_wake(@first))
  }

  var early = @first, late = @wake()
  while late - early > 1 {
    invariant @first <= early < late <= @wake()
    invariant @is_warm(early, target) and not @is_warm(late, target)

    middle = early + (late - early) / 2
    if @is_warm(middle, target) { early = middle } else { late = middle }
  }

  :on_time(units.start_of(early), @indoor_at_wake(early))
}
