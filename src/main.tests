// A scene runs the real main on a simulated network, disk and clock. These are about connecting to
// the server and stopping it, and src/scenes has a file for each other subject.
import json
import server/scenarios { checkpoint, send_sigterm, set_disk_fault, start, write_bytes }
import ./scenes/gateway { fit_call, history_call, last_replies, learn, model_of, send }
import ./scenes/homes { mild_readings, small_house }
import ./scenes/replies { field, saved }

with scenarios

pub fn with_server(scenario: fn()) {
  scenarios.run(main, settings: ["--listen", "127.0.0.1:8090"], scenario)
}

// ## Connections and shutdowns

test "a gateway that's silent all night stays connected" {
  with_server(() => {
    expect send("a", history_call(1, "elm", [])) == saved(1, 0)
    scenarios.wait(10h)
    expect send("a", history_call(2, "elm", [])) == saved(2, 0)
  })
}

test "a shutdown doesn't wait for an idle client" {
  with_server(() => {
    expect send("a", history_call(1, "elm", [])) == saved(1, 0)
    since = checkpoint()
    send_sigterm()
    expect since.exit_codes() == [0]
    expect checkpoint().at - since.at < 1000
  })
}

test "a client that leaves during its fits does no harm, and a shutdown doesn't wait for them" {
  with_server(() => {
    _ = learn("elm", small_house.sent())
    set_disk_fault(:slow(300ms))
    work = List.filled_by(40, id => if id % 2 == 0 {
      fit_call(id, "elm")
    } else {
      history_call(id, "oak", mild_readings([id]))
    })

    for client in ["leaver", "stayer"] { _ = last_replies(client, work, 1) }
    scenarios.close("leaver")
    expect model_of("elm").version == 1

    since = checkpoint()
    send_sigterm()
    expect since.exit_codes() == [0]
    expect checkpoint().at - since.at < 2000
  })
}

// ## Signing in

test "with tokens, a client that hasn't shown one can do nothing" {
  token = "0123456789abcdef0123"
  scenarios.run(main, settings: ["--listen", "0.0.0.0:8090", "TOKENS=gateway:{token}"], () => {
    write = history_call(1, "elm", mild_readings([0]))
    first = each(`{"token":"wrong"}`, `{"token":""}`, write)
    reply = write_bytes("stranger", "{first}\n{write}\n", 10s)
    expect field(reply.bytes().utf8_lossy(), "code") == "bad_token"
    expect reply.is_closed()

    expect send("gateway", json.object().put("token", token).finish()) == `{"reply":"signed_in"}`
    expect send("gateway", history_call(2, "elm", [])) == saved(2, 0)
  })
}

test "without tokens, the server won't listen where other machines can connect" {
  scenarios.run(main, autostart: false, settings: ["--listen", "0.0.0.0:8090"], () => {
    since = checkpoint()
    start([])
    expect since.exit_codes() == [2]
  })
}
