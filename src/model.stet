// How a house warms and cools:
//
//     indoor changes by  heat_loss * (outdoor - indoor) + heater_strength * heat  each hour
//     heat changes by    (heater - heat) / lag_minutes                            each minute
import ./units { Power }

pub const min_heat_loss = 0.002
pub const max_heat_loss = 2.0
pub const min_strength = 0.05
pub const max_strength = 100.0
pub const min_lag = 1.0
pub const max_lag = 480.0

// The share of the difference from outdoors that's lost in an hour.
pub type HeatLoss = F64 where min_heat_loss <= it <= max_heat_loss

// The degrees that full power adds in an hour, before any loss.
pub type HeaterStrength = F64 where min_strength <= it <= max_strength

// The minutes that the heat takes to get about two thirds of the way to a new setting.
pub type Lag = F64 where min_lag <= it <= max_lag

pub data Model { heat_loss: HeatLoss, heater_strength: HeaterStrength, lag_minutes: Lag }

// A house partway through a prediction. Its temperature is kept as two parts, because the second
// is proportional to the heater's strength, and that lets a fit solve for the strength directly.
pub data Room {
  unheated: F64,      // what the temperature would be with no heat
  warmth: F64 = 0.0,  // what the heat has added to that
  heat: F64,          // how much of full power is reaching the room
}

pub fn Room.indoor(self) -> F64 { @unheated + @warmth }

// The ranges in these three leave room for rounding, and rule out NaN.
pub spec fn is_heat(heat: F64) -> Bool { -1e-6 <= heat <= 1.001 }

pub spec fn is_weather(outdoor: F64) -> Bool { -101.0 <= outdoor <= 101.0 }

// The strongest heater would add 50,000 degrees to the snuggest house.
pub spec fn Room.is_in_range(self) -> Bool {
  -102.0 <= @unheated <= 102.0 and -1.0 <= @warmth <= 100_000.0 and is_heat(@heat)
}

// Returns how much of full power is reaching the room a minute later.
pub fn Model.next_heat(self, heat: F64, heater: Power) -> F64 {
  // It follows the second equation, and stays in range.
  claim if is_heat(heat) {
    (result - heat - (heater - heat) / @lag_minutes).abs() <= 1e-12 and is_heat(result)
  }

  heat + (heater - heat) * (1.0 / @lag_minutes)
}

// Moves the room on by a minute.
pub fn Model.step(self, edit room: Room, outdoor: F64, heater: Power) {
  claim identical(room.heat, @next_heat(old room.heat, heater))

  // The two parts together follow the first equation, and stay in range.
  claim if (old room).is_in_range() and is_weather(outdoor) {
    indoor = (old room).indoor()
    hourly = @heat_loss * (outdoor - indoor) + @heater_strength * room.heat
    (room.indoor() - indoor - hourly / 60.0).abs() <= 1e-9 and room.is_in_range()
  }

  loss = @heat_loss / 60.0
  room.heat = @next_heat(room.heat, heater)
  room.unheated += (outdoor - room.unheated) * loss
  room.warmth += room.heat * (@heater_strength / 60.0) - room.warmth * loss
}
