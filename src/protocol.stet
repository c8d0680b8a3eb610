// The messages on the wire. Each is a JSON object on a line of its own.
import format
import json { Json }
import ./refusal { Refusal }
import ./units { Celsius, Power, Reading }

pub type HouseName = Text where 1 <= it.size <= 128

// ## Requests

// The client picks `id`, and every reply to the request repeats it.
pub data Request is Json { id: Int, call: format.Flat<Call> }

pub type Call = history(HistoryCall)
pub Call is Json { tag = :member("call") }

pub data HistoryCall { house: HouseName, readings: List<TimedReading> }
pub data TimedReading { at: Moment, indoor: Celsius, outdoor: Celsius, heater: Power }
pub TimedReading is Json

pub fn TimedReading.to_reading(self) -> Reading {
  Reading { minute: units.minute_of(@at), indoor: @indoor, outdoor: @outdoor, heater: @heater }
}

// `id` is none if the line isn't a JSON object with an id.
pub data BadRequest { id: Int?, problem: Text }

data RequestId is Json { id: Int }

// An unknown field is refused, so that a misspelled one doesn't silently take its default.
pub fn parse(line: [u8]) -> Request {
  json.decode_strict<Request>(line, accepts_non_finite: false) catch e {
    id = json.try_decode<RequestId>(line.utf8_lossy())?.id
    fail BadRequest { id, problem: e.public_message() }
  }
}

// ## Replies

pub type Reply = saved(Saved) | error(Problem)
pub Reply is Json { tag = :member("reply") }

pub data Saved { readings_held: Int }
pub data Problem { code: Text, message: Text }

pub fn refused(refusal: Refusal) -> Reply {
  :error(Problem { code: refusal.name, message: refusal.message })
}

pub fn bad_request(message: Str) -> Reply { :error(Problem { code: "bad_request", message }) }

data Envelope is Json { id: Int?, reply: format.Flat<Reply> }

pub fn reply_line(id: Int?, reply: Reply) -> Text {
  "{json.encode(Envelope { id, reply: format.Flat(reply) })}\n"
}
