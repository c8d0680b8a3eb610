// The houses that scenes on several subjects use.
import ../model { Model }
import ../readings { SentReading }
import ../simulation { brick, Home, on_day, Simulation, Timetable, usual_timer }
import ../units
import ./gateway { learn, this_minute, upload }

pub fn mild_readings(minutes: [Int]) -> List<SentReading> {
  minutes.map(minute => SentReading {
    at: units.start_of(minute),
    indoor: 20.0,
    outdoor: 15.0,
    heater: 0.0,
  })
}

// Coarse readings keep the tests that run many times quick.
pub const small_house = Simulation { days: 5, minutes_per_reading: 30 }

pub const turned_up = Model { ..brick, heater_strength: 4.0 }

pub const halved = Model { ..turned_up, heater_strength: 2.0 }

pub const thick_slab = Model { heat_loss: 0.015, heater_strength: 0.7, lag_minutes: 400.0 }

pub fn home_on_timer(truth: Model, until: Int, timetable: Timetable = usual_timer) -> Home {
  var home = Home(0, outdoor: 4.0)
  home.follow(truth, timetable, until)
  home
}

// ## A floor-heated house, which is asked about as a scene begins

pub const slab = Model { heat_loss: 0.025, heater_strength: 1.0, lag_minutes: 150.0 }

pub type Heating = first_ten_hours | last_ten_hours

// Sends and fits a week of underfloor heating, which ended `age` before this minute.
pub fn learn_slab(heating: Heating, age: Duration = 0s) {
  var home = Home(units.minute_of(this_minute() - age - 168h), outdoor: 4.0)
  time_of_day = 1m * (home.minute % 1440)
  on = time_of_day + (if heating is :last_ten_hours { 14h } else { 0h })
  home.follow(slab, Timetable([(on, on + 10h)]), on_day(8, time_of_day))

  _ = learn("elm", home.sent())
}

// ## A house that's followed for weeks of a scene's own time

pub const first_midnight = Moment.from_seconds(20_879 * 86_400)

// Returns a time of a day, for a home whose day 1 begins at the first midnight of a scene.
pub fn day_at(day: Int, time: Duration) -> Moment { first_midnight + 24h * (day - 1) + time }

pub const early_timer = Timetable([(5h, 7h), (17h, 19h)])

// Returns a home whose first 14 days have been sent and fitted.
pub fn fitted_home() -> Home {
  var home = Home(units.minute_of(first_midnight), outdoor: 9.0)
  home.follow(turned_up, early_timer, on_day(15, 0h))
  _ = learn("elm", home.sent())
  home
}

// Runs the home until 22:00 on a day, and sends its readings.
pub fn reach_evening(edit home: Home, truth: Model, day: Int) {
  home.follow(truth, early_timer, on_day(day, 22h))
  upload("elm", home.sent())
}

// Returns a home that hasn't changed since its fit, at 22:00 on day 20.
pub fn unchanged_home() -> Home {
  var home = fitted_home()
  reach_evening(edit home, turned_up, day: 20)
  home
}

// Leaves out the readings between two times of each of some days.
pub fn silenced(home: Home, days: [Int], from: Duration, to: Duration) -> List<SentReading> {
  home.sent()
    .filter(reading => not days.any(day => day_at(day, from) < reading.at < day_at(day, to)))
}
