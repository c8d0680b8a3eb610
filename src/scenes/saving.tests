// What's kept through crashes and faults of the disk, and what a `forget` removes.
import json
import server/scenarios { power_loss, set_disk_fault, start }
import ../main { with_server }
import ../protocol { ModelReport }
import ../simulation { brick, cabin, Simulation }
import ./gateway {
  fit_call, history_call, house_call, in_order, last_replies, learn, model_of, send, StartRequest,
  this_minute, upload,
}
import ./homes { learn_slab, mild_readings, small_house }
import ./replies { field, is_report_within, saved }

with scenarios

// ## Readings

test "confirmed readings survive a power failure, and sending one twice is harmless" {
  with_server(() => {
    expect send("before", history_call(1, "elm", mild_readings([0, 5]))) == saved(1, 2)
    power_loss()
    start([])
    expect send("after", history_call(2, "elm", mild_readings([5, 10]))) == saved(2, 3)
  })
}

test "whatever fails, a history is saved whole or not at all, and a confirmed one is kept" {
  with_server(() => {
    expect send("writer", history_call(1, "elm", mild_readings([0]))) == saved(1, 1)
    reply = simulate(() => send("writer", history_call(2, "elm", mild_readings([5, 5000]))))

    held = send("reader", history_call(3, "elm", []))
    expect held == saved(3, 3) or (held == saved(3, 1) and reply != saved(2, 3))

    // A gateway that's told that nothing has changed may rely on that.
    if reply.contains(`"not_saved"`) { expect held == saved(3, 1) }
  })
}

test "a full disk is reported, and changes nothing" {
  with_server(() => {
    set_disk_fault(:full)
    expect field(send("a", history_call(1, "elm", mild_readings([0]))), "code") == "not_saved"
    set_disk_fault(:ok)
    expect send("a", history_call(2, "elm", mild_readings([5]))) == saved(2, 1)
  })
}

test "a write whose sync fails is neither confirmed nor ruled out, and can be sent again" {
  with_server(() => {
    line = history_call(1, "elm", mild_readings([0]))
    set_disk_fault(:error)
    expect field(send("a", line), "code") == "maybe_saved"
    set_disk_fault(:ok)
    scenarios.wait(10s)
    expect send("a", line) == saved(1, 1)
  })
}

// ## Models

test "whatever fails during a fit, a confirmed model is kept" {
  with_server(() => {
    upload("elm", small_house.sent())
    replies = simulate(() => send("a", fit_call(2, "elm")))

    after = send("b", house_call(3, "model", "elm"))
    if field(after, "reply") == "model" {
      kept = json.decode<ModelReport>(after)
      expect is_report_within(:five_percent_loose_lag, kept, brick)
    } else {
      expect field(after, "code") == "no_model" and not replies.contains("fitted")
    }
  })
}

test "whatever fails during a second fit, the house has the old model or the confirmed new one" {
  with_server(() => {
    // Barely over four days, so that there's time to try every fault.
    before = learn("elm", small_house.sent()[..196])
    upload("elm", Simulation { ..small_house, truth: cabin }.sent()[..196])
    replies = simulate(() => send("a", fit_call(2, "elm")))

    after = model_of("elm", connection: "b")
    if after.version == 2 {
      expect is_report_within(:five_percent_loose_lag, after, cabin)
    } else {
      expect after == before and not replies.contains("fitted")
    }
  })
}

test "after a power failure, a house has the same model, the same start and the same readings" {
  with_server(() => {
    learn_slab(:last_ten_hours)
    wake = this_minute() + 8h
    question = StartRequest(indoor: 22.0, target: 21.0, wake, outdoor: 4.0, heater: 0.0).line()
    (model, answer) = (model_of("elm"), send("a", question))
    refit = send("a", fit_call(2, "elm"))

    power_loss()
    start([])
    expect model_of("elm", connection: "b") == model and send("b", question) == answer

    // A fit's errors depend on every reading.
    expect send("b", fit_call(2, "elm")) == refit
  })
}

// ## Forgetting

test "a forgotten house starts afresh, and others are left alone" {
  with_server(() => {
    for house in ["elm", "elm-2"] { _ = learn(house, small_house.sent()) }
    for _ in 0..2 {
      expect send("a", house_call(4, "forget", "elm")) == `{"reply":"forgotten","id":4}`
    }

    expect send("a", history_call(5, "elm", [])) == saved(5, 0)
    expect field(send("a", house_call(6, "model", "elm")), "code") == "no_model"
    expect send("a", history_call(7, "elm-2", [])) == saved(7, 5 * 48)
    expect model_of("elm-2").version == 1
  })
}

test "a fit that's under way doesn't bring a forgotten house's model back" (order: u16) {
  with_server(() => {
    upload("elm", small_house.sent())
    lines = [fit_call(2, "elm"), house_call(3, "forget", "elm"), history_call(4, "elm", [])]
    _ = in_order(order, () => last_replies("a", lines, 3))
    expect field(send("a", house_call(5, "model", "elm")), "code") == "no_model"
  })
}
