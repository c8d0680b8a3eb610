// Calls that are under way at the same time, and which of them may wait for which.
import tasks
import server/scenarios { checkpoint, power_loss, set_disk_fault, start }
import ../main { with_server }
import ../simulation { brick, cabin, on_day, Simulation, underfloor }
import ../units
import ./gateway {
  fit_call, history_call, in_order, last_replies, learn, model_of, send, StartRequest, this_minute,
  upload, wait_until,
}
import ./homes {
  day_at, early_timer, fitted_home, halved, learn_slab, mild_readings, reach_evening, small_house,
}
import ./replies {
  field, has_factors, id_of, is_about, is_report_within, last_line, saved, start_in, was_adopted,
}

with scenarios

// ## Starts don't wait

test "a start is answered from the old model while a history and a fit are still going" {
  with_server(() => {
    _ = learn("elm", small_house.sent())
    set_disk_fault(:slow(2s))
    changed = Simulation { truth: cabin }.sent()
    question = StartRequest(indoor: 19.0, target: 20.0, wake: Clock.now() + 8h, outdoor: 2.0).line()

    since = checkpoint()
    urgent = last_replies("a", [history_call(1, "elm", changed), fit_call(2, "elm"), question], 1)
    expect urgent.map(reply => id_of(reply)) == [5] and urgent[0].contains(`"version":1`)
    expect checkpoint().at - since.at < 500

    // The fit has run by now, but its model isn't used until it's on disk.
    expect last_replies("a", [], 1).map(reply => id_of(reply)) == [1]
    scenarios.wait(500ms)
    expect last_replies("a", [question], 1)[0].contains(`"version":1`)

    expect was_adopted(last_replies("a", [], 1)[0])
    expect send("a", question).contains(`"version":2`)
  })
}

test "a start counts the readings that were saved since the fit, and doesn't wait for any others" {
  with_server(() => {
    learn_slab(:first_ten_hours, age: 120m)
    (now, wake) = (units.minute_of(this_minute()), this_minute() + 8h)
    call = StartRequest(indoor: 19.0, target: 20.0, wake, outdoor: 4.0, heater: 1.0).line()

    set_disk_fault(:slow(2s))
    since = checkpoint()
    urgent = last_replies("a", [history_call(1, "elm", mild_readings([now - 60, now])), call], 1)
    expect urgent.map(reply => id_of(reply)) == [5] and checkpoint().at - since.at < 500
    expect is_about(wake - start_in(urgent[0]), 217m)

    // The write has begun by now, but isn't on disk.
    scenarios.wait(500ms)
    expect is_about(wake - start_in(last_replies("b", [call], 1)[0]), 217m)

    expect last_replies("a", [], 1).map(reply => id_of(reply)) == [1]
    expect is_about(wake - start_in(send("a", call)), 373m)
  })
}

test "calibrated starts don't wait for an upload or a fit, and change no other answer" {
  with_server(() => {
    var home = fitted_home()
    reach_evening(edit home, halved, day: 16)
    home.follow(halved, early_timer, on_day(17, 22h))
    wait_until(day_at(17, 22h))
    question = StartRequest.after(home.sent(), target: 20.0, wake: day_at(18, 7h))
    (plain, calibrated) = (question.line(), question.calibrated().line())
    (plain_before, calibrated_before) = (send("a", plain), send("a", calibrated))
    expect has_factors(calibrated_before, 1.0, [0.5, 0.5, 1.0, 1.0, 1.0])

    set_disk_fault(:slow(2s))
    since = checkpoint()
    work = [history_call(1, "elm", home.sent().last_items(288)), fit_call(2, "elm")]
    replies = tasks.map_index(3, client => {
      last_replies("client-{client}", work.list() + [calibrated, plain], 2)
    })

    expect checkpoint().at - since.at < 500
    expect replies.all(pair => pair == [calibrated_before, plain_before])

    // The third morning counts once it's saved.
    expect field(last_replies("client-0", [], 1)[0], "reply") == "saved"
    expect has_factors(send("a", calibrated), 0.5, [0.5, 0.5, 0.5, 1.0, 1.0])
  })
}

// Each upload has 10,000 readings for a house of its own. With a slow disk, fifty of them fill the
// backlog, so a start that's sent behind more isn't read until the difference has been saved.
test "a very large upload is held up and saved whole, and only a start that's behind it waits" {
  set_time_limit(120s)
  with_server(() => {
    _ = learn("elm", small_house.sent())
    (count, saved_before_start) = each((50, 0), (56, 6))
    line = history_call(0, "NAME", mild_readings(List.filled_by(10_000, minute => minute)))
    uploads = List.filled_by(count, id => {
      line.replace(`"id":0`, "\"id\":{id}").replace("NAME", "house-{id}")
    })

    usual = StartRequest(indoor: 19.0, target: 20.0, wake: Clock.now() + 8h, outdoor: 2.0)
    question = StartRequest { ..usual, id: -1 }.line()
    set_disk_fault(:slow(500ms))
    (replies, _) = tasks.all(
      () => last_replies("gateway", uploads + [question], count + 1),
      () => {
        scenarios.wait(1s)
        since = checkpoint()
        expect field(send("a", question), "outcome") == "on_time"
        expect checkpoint().at - since.at < 500
      },
    )

    expect field(replies[saved_before_start], "outcome") == "on_time"
    expect replies.filter(reply => id_of(reply) != -1)
      == List.filled_by(count, id => saved(id, 10_000))

    set_disk_fault(:ok)
    power_loss()
    start([])
    for id in 0..count {
      expect send("b", history_call(id, "house-{id}", [])) == saved(id, 10_000)
    }
  })
}

// ## Fits at once

test "when several clients fit one house at once, just one model is adopted" (order: u16) {
  with_server(() => {
    upload("elm", small_house.sent())
    replies = in_order(order, () => tasks.map_index(3, i => send("client-{i}", fit_call(i, "elm"))))
    expect replies.count(reply => was_adopted(last_line(reply))) == 1
    expect model_of("elm").version == 1
  })
}

test "many houses share a connection, and each fit sees the history that was sent before it" (
  order: u16,
) {
  with_server(() => {
    truths = [brick, cabin, underfloor, brick]
    var lines = List<Text>()
    for i, truth in truths {
      lines.push(history_call(2 * i, "house-{i}", Simulation { truth, days: 5 }.sent()))
      lines.push(fit_call(2 * i + 1, "house-{i}"))
    }

    replies = in_order(order, () => last_replies("a", lines, lines.size))
    expect replies.map(reply => id_of(reply)).sorted() == List.filled_by(lines.size, id => id)
    for i, truth in truths {
      expect is_report_within(:five_percent_loose_lag, model_of("house-{i}"), truth)
    }
  })
}
