// The quantities that the other modules share.

// These ranges refuse NaN and the codes that broken sensors send, such as -127.
pub type Celsius = F64 where -100.0 <= it <= 100.0

// How hard a heater runs, from off to full power.
pub type Power = F64 where 0.0 <= it <= 1.0

// A whole minute, counted from the start of 1970.
pub type Minute = Int

pub const minutes_per_day = 24 * 60
const micros_per_minute = 60_000_000

// Returns the minute that a moment is in.
pub fn minute_of(moment: Moment) -> Minute { moment.micros().floor_div(micros_per_minute) }

pub fn start_of(minute: Minute) -> Moment { Moment.from_seconds(minute * 60) }

// `heater` is the average since the reading before this one.
pub data Reading { minute: Minute, indoor: Celsius, outdoor: Celsius, heater: Power }
