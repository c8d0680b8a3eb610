// What the scenes say to the server. Unless one names another, they use the connection "a".
import json
import server/scenarios { write_bytes, write_bytes_until }
import ../forecast { Point }
import ../protocol { ModelReport }
import ../readings { SentReading }
import ../units { Celsius }
import ./replies { field, last_line, was_adopted }

// ## Lines

// Sends lines on the named connection, which stays open, and returns the lines that come back.
pub fn send(connection: Str, lines: Str) -> Text {
  write_bytes(connection, "{lines}\n", 10s).bytes().utf8_lossy().trim_end()
}

// Sends lines, and reads until `count` requests have had their last reply. Returns those replies.
pub fn last_replies(connection: Str, lines: [Text], count: Int) -> List<Text> {
  sent = lines.map(line => "{line}\n").join("")
  reply = write_bytes_until(
    connection,
    sent,
    1m,
    so_far => without_progress(so_far.bytes()).size >= count,
  )
  without_progress(reply.bytes())
}

fn without_progress(bytes: [u8]) -> List<Text> {
  bytes.utf8_lossy().lines().filter(line => not line.contains(`"progress"`)).map(line => copy line)
}

// Runs `work` with the server's tasks in the order that has this number. A fit takes so many steps
// that `simulate` would only try four orders by itself, so the tests of races draw their own.
pub fn in_order<T: Owned>(order: u16, work: fn() -> T) -> T {
  simulate(replay: "order({order})", work)
}

fn request(id: Int, call: Str, house: Str) -> json.Writer {
  json.object().put("id", id).put("call", call).put("house", house)
}

// A call that has nothing but its house.
pub fn house_call(id: Int, call: Str, house: Str) -> Text { request(id, call, house).finish() }

pub fn fit_call(id: Int, house: Str) -> Text { house_call(id, "fit", house) }

pub fn history_call(id: Int, house: Str, readings: [SentReading]) -> Text {
  request(id, "history", house).put("readings", readings).finish()
}

// ## Time

pub fn this_minute() -> Moment { Clock.now().round_down(1m) }

pub fn wait_until(time: Moment) {
  if time > Clock.now() { scenarios.wait(time - Clock.now()) }
}

// ## Readings and fits

// Waits until the newest of the readings has been taken, and has them all saved.
pub fn upload(house: Str, readings: [SentReading], connection: Str = "a") {
  if readings.map(reading => reading.at).max() is some(newest) { wait_until(newest) }
  for part in readings.chunks(9_000) {  // Many more would make a line too long.
    expect field(send(connection, history_call(1, house, part)), "reply") == "saved"
  }
}

// Returns the fit's last reply.
pub fn fit(house: Str, connection: Str = "a") -> Text {
  last_line(send(connection, fit_call(2, house)))
}

pub fn model_of(house: Str, connection: Str = "a") -> ModelReport {
  json.decode<ModelReport>(send(connection, house_call(3, "model", house)))
}

// Uploads and fits the readings, and returns the new model, which has to be adopted.
pub fn learn(house: Str, readings: [SentReading], connection: Str = "a") -> ModelReport {
  upload(house, readings, connection)
  expect was_adopted(fit(house, connection))
  model_of(house, connection)
}

// ## Starts

// A `start` call. A field that's none is left out of its line.
pub data StartRequest is json.Json {
  id: Int = 5,
  call: Text = "start",
  house: Text = "elm",
  indoor: F64,
  target: F64,
  wake: Moment,
  forecast: List<Point>,
  heater: F64? = none,
  calibrate: Bool? = none,
  step_minutes: Int? = none,
}

// The forecast is for a steady `outdoor` from now on.
pub fn StartRequest.new(
  indoor: F64,
  target: F64,
  wake: Moment,
  outdoor: Celsius,
  heater: F64? = none,
) -> StartRequest {
  points = [Clock.now(), wake].map(at => Point { at, outdoor })
  StartRequest { indoor, target, wake, forecast: points, heater }
}

// It has the temperatures of the last of the readings.
pub fn StartRequest.after(readings: [SentReading], target: F64, wake: Moment) -> StartRequest {
  newest = readings[readings.size - 1]
  StartRequest(newest.indoor, target, wake, newest.outdoor)
}

pub fn StartRequest.about(self, house: Str) -> StartRequest { StartRequest { ..self, house } }

pub fn StartRequest.calibrated(self) -> StartRequest { StartRequest { ..self, calibrate: true } }

pub fn StartRequest.in_steps(self, step_minutes: Int) -> StartRequest {
  StartRequest { ..self, step_minutes }
}

pub fn StartRequest.line(self) -> Text { json.encode(self) }

pub fn StartRequest.ask(self, connection: Str = "a") -> Text { send(connection, @line()) }
