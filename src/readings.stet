// A reading has four shapes, and each is made from the one before:
//
// 1. A `SentReading` is what a gateway sends in a `history` call.
// 2. `to_saved` makes it a `SavedReading`, and the State keeps the earliest of each second.
// 3. Whenever those are read back, a `merging.Merger` makes a `MinuteReading` of each minute's.
//    Fits and starts only use these.
// 4. To predict from one, it's put in a `sampling.Sample`, which says whether it's set aside.
import json { Json }
import ./units { Celsius, Millisecond, Minute, Power, Second }

// No home is this hot. A common sensor gives 85 after a reset, and can stick there.
pub fn is_faulty(indoor: Celsius) -> Bool { indoor > 60.0 }

// After a longer silence, there's no telling what the heater and the weather did.
pub const max_gap_minutes = 90

// Whether a silence of this many minutes is a gap.
pub fn is_gap(minutes: Int) -> Bool { minutes > max_gap_minutes }

// `heater` is the average since the reading before this one.
pub data SentReading { at: Moment, indoor: Celsius, outdoor: Celsius, heater: Power }
pub SentReading is Json

pub fn SentReading.to_saved(self) -> SavedReading {
  SavedReading {
    minute: units.minute_of(@at),
    second: units.second_of(@at),
    millisecond: units.millisecond_of(@at),
    indoor: @indoor,
    outdoor: @outdoor,
    heater: @heater,
  }
}

// It has the values that were sent, and their time to the millisecond.
pub data SavedReading {
  minute: Minute,
  second: Second = 0,
  millisecond: Millisecond = 999,  // so that any reading replaces one that was saved without this
  indoor: Celsius,
  outdoor: Celsius,
  heater: Power,
}

pub fn SavedReading.seconds_since_1970(self) -> Int { 60 * @minute + @second }

// Whether no answer could tell two readings apart.
pub fn SavedReading.tells_same_as(self, other: SavedReading) -> Bool {
  @seconds_since_1970() == other.seconds_since_1970()
    and (@indoor == other.indoor or (is_faulty(@indoor) and is_faulty(other.indoor)))
    and (@outdoor, @heater) == (other.outdoor, other.heater)
}

// `heater` is the average over the whole minutes since the MinuteReading before this one.
pub data MinuteReading {
  minute: Minute,
  indoor: Celsius,
  outdoor: Celsius,
  heater: Power,
  for_nights: NightMarks = NightMarks {},
}

// What merging would otherwise lose of a minute's saved readings. Only the search for the nights of
// a calibrated start needs it, so fits and plain starts never look here.
pub data NightMarks {
  // They were all at full power, but for too few seconds to make the minute's `heater` so. The
  // minute is still part of a night's run.
  is_short_burst: Bool = false,

  // One of them was faulty, though the minute's `indoor` is from a sound one. That still rules out
  // its night.
  hides_fault: Bool = false,
}

// A night takes a heater at this or more to be preheating.
pub const full_power = 0.95

pub fn MinuteReading.is_at_full_power(self) -> Bool {
  @heater >= full_power or @for_nights.is_short_burst
}
