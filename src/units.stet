// The quantities that the other modules share.

// These ranges refuse NaN and the codes that broken sensors send, such as -127.
pub type Celsius = F64 where -100.0 <= it <= 100.0

// How hard a heater runs, from off to full power.
pub type Power = F64 where 0.0 <= it <= 1.0

// A whole minute, counted from the start of 1970.
pub type Minute = Int

// A whole second, counted from the start of its minute.
pub type Second = u8 where it < 60

// A whole millisecond, counted from the start of its second.
pub type Millisecond = u16 where it < 1000

// How far apart the times are that a thermostat can be scheduled for. Each hour of UTC has one at
// its start, so they're the Minutes that this divides.
pub type StepMinutes = Int where 1 <= it <= 60 and 60 % it == 0, "must be 1 to 60 and divide 60"

pub const minutes_per_day = 24 * 60
const micros_per_minute = 60_000_000

// Returns the minute that a moment is in.
pub fn minute_of(moment: Moment) -> Minute { moment.micros().floor_div(micros_per_minute) }

pub fn second_of(moment: Moment) -> Second {
  u8(moment.micros().floor_div(1_000_000).floor_mod(60))
}

pub fn millisecond_of(moment: Moment) -> Millisecond {
  u16(moment.micros().floor_div(1000).floor_mod(1000))
}

pub fn start_of(minute: Minute) -> Moment { Moment.from_seconds(minute * 60) }
