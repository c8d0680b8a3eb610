import ./simulation { brick }

const rated = Rated { model: brick, version: 1, held_back_error: 0.1, judged_until: 0 }

test "a tiny shortfall isn't rounded away" {
  answer = start_answer(:too_late(Moment.epoch(), 19.999), 20.0, rated)
  expect answer.shortfall == 0.01 and answer.expected == 19.99
}

test "an answer is one line of JSON" {
  answer = start_answer(:too_late(Moment.from_seconds(3_660), 17.654), 20.0, rated)
  expect reply_line(4, :start(answer))
    == `{"reply":"start","id":4,"outcome":"too_late","start":"1970-01-01T01:01:00.000Z",`
      + `"expected":17.65,"shortfall":2.35,"model":{"version":1,"heat_loss":0.05,`
      + `"heater_strength":2,"lag_minutes":25,"held_back_error":0.1}}`
      + "\n"
}
