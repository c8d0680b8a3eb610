import ./nights { Night }
import ./simulation { brick }

const rated = Rated { model: brick, version: 1, held_back_error: 0.1, judged_until: 0 }

test "a tiny shortfall isn't rounded away" {
  answer = start_answer(:too_late(Moment.epoch(), 19.999), 20.0, rated)
  expect answer.shortfall == 0.01 and answer.expected == 19.99
}

test "a step that doesn't divide an hour is explained" {
  line = `{"id":1,"call":"start","house":"elm","indoor":18,"target":20,`
    + `"wake":"2027-01-09T07:00:00Z","forecast":[],"step_minutes":45}`
  expect parse(line) fails BadRequest {
    id: 1,
    problem: `"step_minutes": must be 1 to 60 and divide 60`,
  }
}

test "an answer is one line of JSON" {
  answer = start_answer(:too_late(Moment.from_seconds(3_660), 17.654), 20.0, rated)
  expect reply_line(4, :start(answer))
    == `{"reply":"start","id":4,"outcome":"too_late","start":"1970-01-01T01:01:00.000Z",`
      + `"expected":17.65,"shortfall":2.35,"model":{"version":1,"heat_loss":0.05,`
      + `"heater_strength":2,"lag_minutes":25,"held_back_error":0.1}}`
      + "\n"
}

test "a calibration comes last in an answer, and is rounded" {
  night = Night { ended: 61, predicted: 20.304, measured: 17.226, factor: -0.123_56 }
  calibrated = Calibration { factor: 0.500_6, nights: [night] }
  plan =
    each(Plan.warm_enough(21.0), :on_time(Moment.epoch(), 20.0), :too_late(Moment.epoch(), 9.0))
  expect reply_line(4, :start(start_answer(plan, 20.0, rated, calibrated))).ends_with(
    `"held_back_error":0.1},"calibration":{"factor":0.501,"nights":[`
      + `{"ended":"1970-01-01T01:01:00.000Z","predicted":20.3,"measured":17.23,"factor":-0.124}]}}`
      + "\n"
  )
}
