// These tests run the real main on a simulated network, disk and clock.
import json
import server/scenarios { checkpoint, power_loss, send_sigterm, set_disk_fault, start, write_bytes }
import ./protocol
import ./units { Reading }

with scenarios

fn with_server(scenario: fn()) {
  scenarios.run(main, settings: ["--listen", "127.0.0.1:8090"], scenario)
}

// Sends lines on the named connection, which stays open, and returns the lines that come back.
fn send(connection: Str, lines: Str) -> Text {
  write_bytes(connection, "{lines}\n", 10s).bytes().utf8_lossy().trim_end()
}

fn request(id: Int, call: Str, house: Str) -> json.Writer {
  json.object().put("id", id).put("call", call).put("house", house)
}

fn history(id: Int, house: Str, readings: [Reading]) -> Text {
  timed = readings.map(reading => protocol.TimedReading {
    at: Moment.from_seconds(reading.minute * 60),
    indoor: reading.indoor,
    outdoor: reading.outdoor,
    heater: reading.heater,
  })

  request(id, "history", house).put("readings", timed).finish()
}

fn mild_readings(minutes: [Int]) -> List<Reading> {
  minutes.map(minute => Reading { minute, indoor: 20.0, outdoor: 15.0, heater: 0.0 })
}

fn saved(id: Int, count: Int) -> Text {
  "\{\"reply\":\"saved\",\"id\":{id},\"readings_held\":{count}}"
}

fn field(reply: Str, name: Str) -> Text { json.parse(reply).at(name).text() }

test "confirmed readings survive a power failure, and sending one twice is harmless" {
  with_server(() => {
    expect send("before", history(1, "elm", mild_readings([0, 5]))) == saved(1, 2)
    power_loss()
    start([])
    expect send("after", history(2, "elm", mild_readings([5, 10]))) == saved(2, 3)
  })
}

test "whatever fails, a history is saved whole or not at all, and a confirmed one is kept" {
  with_server(() => {
    expect send("writer", history(1, "elm", mild_readings([0]))) == saved(1, 1)
    reply = simulate(() => send("writer", history(2, "elm", mild_readings([5, 5000]))))

    held = send("reader", history(3, "elm", []))
    expect held == saved(3, 3) or (held == saved(3, 1) and reply != saved(2, 3))
  })
}

test "a full disk is reported, and changes nothing" {
  with_server(() => {
    set_disk_fault(:full)
    expect field(send("a", history(1, "elm", mild_readings([0]))), "code") == "not_saved"
    set_disk_fault(:ok)
    expect send("a", history(2, "elm", mild_readings([5]))) == saved(2, 1)
  })
}

test "a bad request is explained, and the connection stays open" {
  with_server(() => {
    good = history(7, "elm", mild_readings([0]))
    bad = each(
      good.replace(`"indoor":20`, `"indoor":-127`),
      good.replace(`"indoor":20`, `"indoor":1e999`),
      good.replace(`"heater":0`, `"heater":1.5`),
      good.replace(`"heater"`, `"heeter"`),
      good.replace(`"elm"`, `""`),
      good.replace(`"history"`, `"mystery"`),
    )
    expect send("a", bad).starts_with(`{"reply":"error","id":7,"code":"bad_request"`)
    expect send("a", good) == saved(7, 1)
  })
}

test "a line that has no id or is too long closes the connection, and later lines aren't run" {
  with_server(() => {
    first = each("HELLO", "\{}", "[".repeat((1 << 20) + 1))
    reply = write_bytes("stranger", "{first}\n{history(1, "elm", mild_readings([0]))}\n", 1s)
    expect field(reply.bytes().utf8_lossy(), "code") == "bad_request"
    expect reply.is_closed()
    expect send("a", history(2, "elm", [])) == saved(2, 0)
  })
}

test "a shutdown doesn't wait for an idle client" {
  with_server(() => {
    expect send("a", history(1, "elm", [])) == saved(1, 0)
    since = checkpoint()
    send_sigterm()
    expect since.exit_codes() == [0]
    expect checkpoint().at - since.at < 1000
  })
}
