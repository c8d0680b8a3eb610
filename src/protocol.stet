// The messages on the wire. Each is a JSON object on a line of its own.
import format
import json { Json }
import ./calibration { Calibration }
import ./forecast
import ./house { Rated }
import ./planning { Plan, Question }
import ./readings { SentReading }
import ./refusal { Refusal }
import ./units { Celsius, Power, StepMinutes }

pub type HouseName = Text where 1 <= it.size <= 128

// ## Requests

// The client picks `id`, and every reply to the request repeats it.
pub data Request is Json { id: Int, call: format.Flat<Call> }

pub type Call =
  | history(HistoryCall)
  | fit(HouseCall)
  | model(HouseCall)
  | start(StartCall)
  | forget(HouseCall)

pub Call is Json { tag = :member("call") }

pub data HouseCall { house: HouseName }

pub data HistoryCall { house: HouseName, readings: List<SentReading> }

pub data StartCall {
  house: HouseName,
  indoor: Celsius,
  heater: Power = 0.0,
  target: Celsius,
  wake: Moment,
  forecast: List<forecast.Point>,
  calibrate: Bool = false,
  step_minutes: StepMinutes = 1,
}

pub fn StartCall.question(self) -> Question {
  claim identical((result.indoor, result.heater, result.target), (@indoor, @heater, @target))
  claim result.wake == @wake and identical(result.forecast, @forecast)
  claim result.step_minutes == @step_minutes

  Question {
    indoor: @indoor,
    heater: @heater,
    target: @target,
    wake: @wake,
    forecast: @forecast,
    step_minutes: @step_minutes,
  }
}

// `id` is none if the line isn't a JSON object with an id.
pub data BadRequest { id: Int?, problem: Text }

data RequestId is Json { id: Int }

// An unknown field is refused, so that a misspelled one doesn't silently take its default.
pub fn parse(line: [u8]) -> Request {
  json.decode_strict<Request>(line, accepts_non_finite: false) catch e {
    // Some gateways write a failed sensor's NaN, which isn't JSON. That line still has an id.
    id = json.try_decode<RequestId>(json.make_strict(line, :null).utf8_lossy())?.id
    fail BadRequest { id, problem: e.public_message() }
  }
}

// ## Replies

// A request gets exactly one reply that isn't `progress`, and that's its last.
pub type Reply =
  | signed_in
  | saved(Saved)
  | progress(Progress)
  | fitted(Fitted)
  | model(ModelReport)
  | start(StartAnswer)
  | forgotten
  | error(Problem)

pub Reply is Json { tag = :member("reply") }

pub data Saved { readings_held: Int }
pub data Problem { code: Text, message: Text }

pub data Progress { round: Int, rounds: Int, training_error: F64, minutes_set_aside: Int }

// `held_back_error` is the new fit's, and `model` is the one that answers from now on.
pub data Fitted {
  adopted: Bool,
  held_back_error: F64,
  previous_held_back_error: F64?,
  model: ModelReport,
}

pub data ModelReport {
  version: Int,
  heat_loss: F64,
  heater_strength: F64,
  lag_minutes: F64,
  held_back_error: F64,
}

pub ModelReport is Json

pub fn model_report(rated: Rated) -> ModelReport {
  ModelReport {
    version: rated.version,
    heat_loss: rounded(rated.model.heat_loss, 5),
    heater_strength: rounded(rated.model.heater_strength, 3),
    lag_minutes: rounded(rated.model.lag_minutes, 1),
    held_back_error: rounded_error(rated.held_back_error),
  }
}

pub data CalibrationReport is Json { factor: F64, nights: List<NightReport> }
pub data NightReport { ended: Moment, predicted: F64, measured: F64, factor: F64 }

fn calibration_report(found: Calibration) -> CalibrationReport {
  nights = found.nights.map(night => NightReport {
    ended: units.start_of(night.ended),
    predicted: rounded(night.predicted, 2),
    measured: rounded(night.measured, 2),
    factor: rounded(night.factor, 3),
  })

  CalibrationReport { factor: rounded(found.factor, 3), nights }
}

pub type Outcome = warm_enough | on_time | too_late

pub data StartAnswer {
  outcome: Outcome,
  start: Moment? = none,
  expected: F64,
  shortfall: F64? = none,
  heat_guessed: Bool?,  // true, or else left out
  model: ModelReport,
  calibration: CalibrationReport?,
}

pub fn start_answer(
  plan: Plan,
  target: Celsius,
  rated: Rated,
  calibrated: Calibration? = none,
  is_heat_guessed: Bool = false,
) -> StartAnswer {
  proved require -104.0 <= plan.expected() <= 101_000.0
  proved require if plan is :too_late(_, expected) { expected < target }

  // The client is told the plan's own outcome and start.
  claim match plan {
    :warm_enough(_) => result.outcome == :warm_enough and result.start is none
    :on_time(start, _) => result.outcome == :on_time and result.start == start
    :too_late(start, _) => result.outcome == :too_late and result.start == start
  }

  // **Shortfall.** There's one exactly when it's too late, and it never reads as zero.
  claim (result.shortfall is some(degrees) and degrees > 0.0) == (plan is :too_late(_, _))

  // It's how far the plan falls short, to a hundredth of a degree, and the two numbers add up.
  claim if result.shortfall is some(degrees) {
    (degrees - (target - plan.expected())).abs() <= 0.010_001
      and (result.expected + degrees - target).abs() <= 0.005_001
  }

  // A shortfall and the temperature that's worked out from it are each rounded.
  claim (result.expected - plan.expected()).abs() <= 0.015_001

  // Every outcome tells of a guess, and otherwise has no such field.
  claim result.heat_guessed == if is_heat_guessed { some(true) } else { none }

  (outcome, start, expected, shortfall): (Outcome, Moment?, F64, F64?) = match plan {
    :warm_enough(degrees) => (:warm_enough, none, rounded(degrees, 2), none)
    :on_time(time, degrees) => (:on_time, time, rounded(degrees, 2), none)
    :too_late(time, degrees) => {
      missing = rounded(target - degrees, 2)
      told = if missing > 0.0 { missing } else { 0.01 }
      (:too_late, time, rounded(target - told, 2), told)
    }
  }

  StartAnswer {
    outcome,
    start,
    expected,
    shortfall,
    heat_guessed: if is_heat_guessed { some(true) } else { none },
    model: model_report(rated),
    calibration: calibrated.map(found => calibration_report(found)),
  }
}

pub fn rounded_error(degrees: F64) -> F64 { rounded(degrees, 4) }

fn rounded(number: F64, places: Int) -> F64 {
  scale = F64(10.pow(places))
  (number * scale).round() / scale
}

pub fn refused(refusal: Refusal) -> Reply {
  :error(Problem { code: refusal.name, message: refusal.message })
}

pub fn bad_request(message: Str) -> Reply { :error(Problem { code: "bad_request", message }) }

data Envelope is Json { id: Int?, reply: format.Flat<Reply> }

pub fn reply_line(id: Int?, reply: Reply) -> Text {
  "{json.encode(Envelope { id, reply: format.Flat(reply) })}\n"
}
