// Requests that the server has to refuse.
import server/scenarios { set_disk_fault, write_bytes }
import ../main { with_server }
import ../units
import ./gateway { fit_call, history_call, house_call, last_replies, send }
import ./homes { day_at, mild_readings, unchanged_home }
import ./replies { field, saved }

with scenarios

test "a bad request is explained, and the connection stays open" {
  with_server(() => {
    good = history_call(7, "elm", mild_readings([0]))
    bad = each(
      good.replace(`"indoor":20`, `"indoor":-127`),
      good.replace(`"indoor":20`, `"indoor":1e999`),
      good.replace(`"heater":0`, `"heater":1.5`),
      good.replace(`"heater"`, `"heeter"`),
      good.replace(`"elm"`, `""`),
      good.replace(`"history"`, `"mystery"`),
    )
    expect send("a", bad).starts_with(`{"reply":"error","id":7,"code":"bad_request"`)
    expect send("a", good) == saved(7, 1)
  })
}

test "one house's NaN doesn't cost the other houses their uploads or their connection" {
  with_server(() => {
    set_disk_fault(:slow(100ms))
    line = history_call(2, "ash", mild_readings([0]))
    broken = line.replace(`"indoor":20`, "\"indoor\":{each("NaN", "Infinity", "-Infinity")}")
    lines = [
      history_call(1, "elm", mild_readings([0])),
      broken,
      history_call(3, "oak", mild_readings([0])),
    ]

    replies = last_replies("gateway", lines, 3)
    expect replies[0].starts_with(`{"reply":"error","id":2,"code":"bad_request"`)
    expect replies[1..] == [saved(1, 1), saved(3, 1)]
    expect field(send("gateway", fit_call(4, "ash")), "code") == "unknown_house"
  })
}

test "a line that has no id or is too long closes the connection, and later lines aren't run" {
  with_server(() => {
    first = each("HELLO", "\{}", "[".repeat((1 << 20) + 1))
    reply = write_bytes("stranger", "{first}\n{history_call(1, "elm", mild_readings([0]))}\n", 1s)
    expect field(reply.bytes().utf8_lossy(), "code") == "bad_request"
    expect reply.is_closed()
    expect send("a", history_call(2, "elm", [])) == saved(2, 0)
  })
}

test "one reading from the future refuses its whole request, and doesn't make a house known" {
  with_server(() => {
    _ = unchanged_home()
    times = [day_at(20, 21h + 59m), day_at(20, 22h + 10m)]
    readings = mild_readings(times.map(at => units.minute_of(at)))
    for house in ["elm", "oak"] {
      expect field(send("a", history_call(1, house, readings)), "code") == "future_reading"
    }

    expect send("a", history_call(2, "elm", [])) == saved(2, 5737)
    expect field(send("a", house_call(3, "model", "oak")), "code") == "unknown_house"
  })
}

test "a house's name may have 128 bytes, and no more" {
  with_server(() => {
    (letter, most) = each(("a", 128), ("é", 64))
    expect send("a", history_call(1, letter.repeat(most), [])) == saved(1, 0)
    expect field(send("a", history_call(2, letter.repeat(most + 1), [])), "code") == "bad_request"
  })
}
