// Reads the server's replies, for the scenes.
import json
import time
import ../model { Model }
import ../protocol { CalibrationReport, ModelReport, NightReport }
import ../tolerance { is_within, Tolerance }
import ./homes { day_at }

pub fn field(reply: Str, name: Str) -> Text { json.parse(reply).at(name).text() }

pub fn number(reply: Str, name: Str) -> F64 { json.parse(reply).at(name).float() }

pub fn id_of(reply: Str) -> Int { json.parse(reply).at("id").int() }

pub fn last_line(replies: Str) -> Text { replies.lines().last() else "" }

pub fn saved(id: Int, count: Int) -> Text {
  "\{\"reply\":\"saved\",\"id\":{id},\"readings_held\":{count}}"
}

// ## Fits

pub fn was_adopted(fitted: Str) -> Bool { json.parse(fitted).at("adopted").bool() }

pub fn model_in(report: ModelReport) -> Model {
  Model {
    heat_loss: report.heat_loss,
    heater_strength: report.heater_strength,
    lag_minutes: report.lag_minutes,
  }
}

// Whether a reported model is near the truth, and its held-back error is under any limit.
pub fn is_report_within(
  allowed: Tolerance,
  found: ModelReport,
  truth: Model,
  error_under: F64? = none,
) -> Bool {
  is_within(allowed, model_in(found), truth)
    and (error_under is not some(limit) or found.held_back_error < limit)
}

// ## Starts

pub fn start_in(answer: Str) -> Moment {
  time.parse(field(answer, "start")) else panic("not a time")
}

pub fn starts_near(answer: Str, time: Moment) -> Bool { time - 2m <= start_in(answer) <= time + 2m }

pub fn is_about(found: Duration, wanted: Duration) -> Bool { wanted - 5m <= found <= wanted + 5m }

pub fn is_near(found: F64, degrees: F64) -> Bool { (found - degrees).abs() <= 0.05 }

pub fn expects(answer: Str, outcome: Str, degrees: F64) -> Bool {
  field(answer, "outcome") == outcome and is_near(number(answer, "expected"), degrees)
}

// Returns whether a start says that its heat is a guess. If it isn't, it mustn't have the field.
pub fn is_guessed(answer: Str) -> Bool {
  expect field(answer, "reply") == "start"
  expect answer.contains("heat_guessed") == answer.contains(`"heat_guessed":true`)
  answer.contains("heat_guessed")
}

// ## Calibrations

pub data Calibrated is json.Json { calibration: CalibrationReport }

pub fn nights_in(answer: Str) -> List<NightReport> {
  json.decode<Calibrated>(answer).calibration.nights
}

pub fn factor_in(answer: Str) -> F64 { json.decode<Calibrated>(answer).calibration.factor }

pub fn has_factors(answer: Str, of_start: F64, of_nights: [F64]) -> Bool {
  found = [factor_in(answer)].list() + nights_in(answer).map(night => night.factor)
  wanted = [of_start].list() + of_nights.list()
  found.size == wanted.size
    and List.filled_by(found.size, at => found[at] - wanted[at]).all(miss => miss.abs() <= 0.01)
}

pub fn has_nights(answer: Str, days: [Int], ended: Duration) -> Bool {
  nights_in(answer).map(night => night.ended) == days.map(day => day_at(day, ended))
}
