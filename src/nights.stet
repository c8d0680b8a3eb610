// Finds the last few nights in a house's readings, and how strong each shows its heater to be.
import ./model { Model, Room }
import ./readings { max_gap_minutes, MinuteReading }
import ./sampling { samples_of }
import ./scoring
import ./stored_heat
import ./units { Celsius, Minute, minutes_per_day }

const days_searched = 7

// A night ends in this many minutes up to the wake time's time of day.
const minutes_searched = 6 * 60

const min_notice_minutes = 60
const max_notice_minutes = 720

// If the heat has added fewer degrees than this, a night says too little about the heater.
const min_warmth = 1.0

// `predicted` and `measured` are the temperatures at its end. `factor` is the multiple of the
// model's strength that would have made them equal.
pub data Night { ended: Minute, predicted: F64, measured: Celsius, factor: NightFactor }

// It has no limits of its own. Temperatures do, and so a night that counts is far inside these,
// which rule out NaN and overflow.
pub type NightFactor = F64 where -1e6 <= it <= 1e6

// Returns the nights that count, newest first. The readings have to be in order of time, with at
// most one for each minute.
pub fn recent(model: Model, readings: [MinuteReading], now: Minute, wake: Minute) -> List<Night> {
  wake_times(now, wake).filter_map(time => {
    end = try end_of_longest_run(readings, time)
    night_ending(model, readings[..end + 1], notice(now, wake))
  })
}

// Of the readings before this minute, only the last makes a difference that an answer could show.
pub fn oldest_needed(model: Model, now: Minute, wake: Minute) -> Minute {
  earliest_end = wake_times(now, wake)[days_searched - 1] - minutes_searched
  stored_heat.oldest_remembered(model, earliest_end - notice(now, wake) - max_gap_minutes)
}

// The latest times that are whole days before `wake` and aren't after `now`, newest first.
fn wake_times(now: Minute, wake: Minute) -> List<Minute> {
  var latest = now - (now - wake).floor_mod(minutes_per_day)
  if latest == wake { latest -= minutes_per_day }
  List.filled_by(days_searched, day => latest - day * minutes_per_day)
}

// A past night is followed for about as long as tonight's has to be predicted.
fn notice(now: Minute, wake: Minute) -> Int {
  (wake - now).clamp(min_notice_minutes, max_notice_minutes)
}

// Returns the position of the last reading in the longest run at full power, in the hours up to
// `time`. The later run wins a tie.
fn end_of_longest_run(readings: [MinuteReading], time: Minute) -> Size? {
  var end: Size? = none
  var longest = 0, length = 0
  for at in count_through(readings, time - minutes_searched)..count_through(readings, time) {
    if not readings[at].is_at_full_power() {
      length = 0
      continue
    }

    if at > 0 { length += readings[at].minute - readings[at - 1].minute }
    if length >= longest { (end, longest) = (at, length) }
  }

  end
}

// Returns the night that ends at the last of these readings, if it counts.
fn night_ending(model: Model, readings: [MinuteReading], notice_minutes: Int) -> Night? {
  end = readings[readings.size - 1]
  beginning = try Size.of(count_through(readings, end.minute - notice_minutes) - 1)
  samples = samples_of(readings[beginning..])
  minutes = end.minute - readings[beginning].minute
  has_gap_or_fault = sampling.usable_minutes(samples) < minutes
    or samples.any(sample => sample.reading.for_nights.hides_fault)
  if has_gap_or_fault or stored_heat.is_heat_guessed(model, readings, readings[beginning].minute) {
    return none
  }

  var last: Room? = none
  scoring.replay(model, :after(readings[..beginning]), samples, minutes, (_, room) => {
    last = room
  })

  room = last else panic("a night with no gap or fault is predicted to its end")
  if room.warmth < min_warmth { return none }

  factor = (end.indoor - room.unheated) / room.warmth
  Night { ended: end.minute, predicted: room.indoor(), measured: end.indoor, factor }
}

// How many of the readings are in that minute or before it.
fn count_through(readings: [MinuteReading], minute: Minute) -> Size {
  readings.partition_point(reading => reading.minute <= minute)
}
