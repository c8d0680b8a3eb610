// Simulated houses for the other tests. They share no code with the server's model. A Home and a
// Weather step a minute at a time, as that does. A Simulation and `after_night` take four steps a
// minute, and a FineHome takes one a second.
import math { tau }
import random
import ./forecast { Point }
import ./model { Model }
import ./readings { MinuteReading, SentReading }
import ./units { Celsius }

pub const brick = Model { heat_loss: 0.05, heater_strength: 2.0, lag_minutes: 25.0 }
pub const cabin = Model { heat_loss: 0.25, heater_strength: 8.0, lag_minutes: 6.0 }
pub const underfloor = Model { heat_loss: 0.02, heater_strength: 0.9, lag_minutes: 150.0 }
pub const radiators = Model { heat_loss: 0.1, heater_strength: 5.0, lag_minutes: 50.0 }

// Anything from a cabin to a slab with nearly the longest lag.
pub fn any_house(edit rng: random.Rng) -> Model {
  heat_loss = 0.015 * 16.0.pow(rng.float())
  Model {
    heat_loss,
    heater_strength: heat_loss * (30.0 + 25.0 * rng.float()),
    lag_minutes: 10.0 * 47.0.pow(rng.float().sqrt()),
  }
}

// A house whose thermostat asks for 20 degrees by day, and `night_setting` by night.
pub data Simulation {
  truth: Model = brick,
  first_day: Int = 0,
  days: Int = 6,
  minutes_per_reading: Int = 10,
  noise: F64 = 0.05,  // the standard deviation of the indoor sensor
  seed: Int = 1,
  has_heating: Bool = true,
  night_setting: F64 = 15.0,
  airing_minutes: Int = 0,     // how long a window is open each day
  airing_from: Duration = 9h,  // the time of day when it's opened
  airing_loss: F64 = 0.6,      // what it adds to the heat loss
}

pub fn Simulation.is_window_open(self, minute: Int) -> Bool {
  (minute - @airing_from.seconds() / 60).floor_mod(1440) < @airing_minutes
}

pub fn Simulation.readings(self) -> List<MinuteReading> {
  var rng = random.new(@seed), readings = List<MinuteReading>()
  var indoor = 17.0, heat = 0.0, heated_minutes = 0
  for minute in @first_day * 1440..(@first_day + @days) * 1440 {
    day = F64(minute) / 1440.0
    outdoor = 4.0 - 4.0 * (day * tau).cos() + 3.0 * day.sin()
    if minute % @minutes_per_reading == 0 {
      heater = F64(heated_minutes) / F64(@minutes_per_reading)
      readings.push(MinuteReading {
        minute,
        indoor: indoor + @noise * rng.normal(),
        outdoor,
        heater,
      })

      heated_minutes = 0
    }

    wanted = if 6 <= minute.floor_mod(1440) / 60 < 22 { 20.0 } else { @night_setting }
    is_on = @has_heating and indoor < wanted
    if is_on { heated_minutes += 1 }
    heat_loss = @truth.heat_loss + (if @is_window_open(minute) { @airing_loss } else { 0.0 })
    (indoor, heat) = after_minute(Model { ..@truth, heat_loss }, indoor, heat, outdoor, is_on)
  }

  readings
}

pub fn Simulation.sent(self) -> List<SentReading> { as_sent(@readings()) }

// Leaves out the first two days, in which the house warms up from a cold start.
pub fn Simulation.settled_readings(self) -> List<MinuteReading> {
  @readings().filter(reading => reading.minute >= (@first_day + 2) * 1440)
}

// A window that's opened at the same time each day, and adds `extra_loss` to the heat loss.
pub data Airing { opening: Duration, length: Duration, extra_loss: F64 }

pub fn Airing.new(opening: Duration, length: Duration, extra_loss: F64) -> Airing {
  Airing { opening, length, extra_loss }
}

pub fn Airing.is_open(self, minute: Int) -> Bool {
  1m * (minute - @opening.seconds() / 60).floor_mod(1440) < @length
}

// What happens in a house each day. `heating` has the times of day at which the heater comes on and
// goes off, and a spell may run past midnight.
pub data Timetable { heating: List<(Duration, Duration)>, airings: List<Airing> = [] }

pub fn Timetable.new(take heating: List<(Duration, Duration)>) -> Timetable {
  Timetable { heating }
}

pub fn Timetable.aired(self, airings: [Airing]) -> Timetable { Timetable { ..self, airings } }

pub fn Timetable.is_heating(self, minute: Int) -> Bool {
  @heating.any(((on, off)) => 1m * (minute - on.seconds() / 60).floor_mod(1440) < off - on)
}

pub const usual_timer = Timetable([(6h, 10h), (17h, 21h)])
pub const unheated = Timetable([])

// A house that behaves just as its model says, a minute at a time, and whose heater a test switches
// by hand. Its sensor has no noise, and reports to 0.01 degrees.
pub type Home {
  pub readonly minute: Int,
  pub readonly indoor: F64 = 20.0,
  pub readonly readings: List<MinuteReading>,
  outdoor: Celsius,
  swing: F64,  // how far the outdoor temperature goes above and below `outdoor` each day
  sun: F64,    // the degrees that it adds in an hour, from 11:00 to 15:00
  minutes_per_reading: Int,
  heat: F64 = 0.0,
  unreported_minutes: Int = 0,
  heated_minutes: Int = 0,  // of the unreported ones
}

// The first reading is at `minute`, with a cold heater.
pub fn Home.new(
  minute: Int,
  outdoor: Celsius,
  minutes_per_reading: Int = 5,
  swing: F64 = 0.0,
  sun: F64 = 0.0,
) -> Home {
  readings: List<MinuteReading> = [MinuteReading { minute, indoor: 20.0, outdoor, heater: 0.0 }]
  Home { minute, readings, outdoor, swing, sun, minutes_per_reading }
}

// Returns its readings from a minute on, as its gateway would send them.
pub fn Home.sent(self, since: Int = 0) -> List<SentReading> {
  as_sent(@readings.filter(reading => reading.minute >= since))
}

pub fn Home.change_weather(edit self, outdoor: Celsius, sun: F64) {
  @outdoor = outdoor
  @sun = sun
}

fn Home.outdoor_at(self, minute: Int) -> Celsius {
  @outdoor + @swing * (F64(minute - @readings[0].minute) / 1440.0 * tau).sin()
}

// A true forecast, with a point for each ten minutes until `end`.
pub fn Home.forecast(self, end: Int) -> List<Point> {
  List.filled_by((end - @minute) / 10 + 2, step => {
    minute = @minute + 10 * step
    Point { at: Moment.from_seconds(60 * minute), outdoor: @outdoor_at(minute) }
  })
}

pub fn Home.run(edit self, truth: Model, time: Duration, is_on: Bool) {
  for _ in 0..time.seconds() / 60 {
    (indoor, heat) = after_minute(truth, @indoor, @heat, @outdoor_at(@minute), is_on, steps: 1)
    @indoor = indoor + (if @minute.floor_mod(1440) / 60 is 11..=14 { @sun / 60.0 } else { 0.0 })
    @heat = heat
    @minute += 1
    @unreported_minutes += 1
    if is_on { @heated_minutes += 1 }
    if @unreported_minutes == @minutes_per_reading {
      @readings.push(MinuteReading {
        minute: @minute,
        indoor: (@indoor * 100.0).round() / 100.0,
        outdoor: @outdoor_at(@minute),
        heater: F64(@heated_minutes) / F64(@unreported_minutes),
      })

      @unreported_minutes = 0
      @heated_minutes = 0
    }
  }
}

// `until` is in minutes from the midnight that begins the home's first day, as `on_day` gives it.
pub fn Home.follow(edit self, truth: Model, timetable: Timetable, until: Int) {
  midnight = @readings[0].minute - @readings[0].minute.floor_mod(1440)
  for minute in @minute..midnight + until {
    window = timetable.airings.first_where(airing => airing.is_open(minute))?.extra_loss else 0.0
    @run(Model { ..truth, heat_loss: truth.heat_loss + window }, 1m, timetable.is_heating(minute))
  }
}

// Returns the temperature at `wake`, if the heater is off from now until `start`.
pub fn Home.indoor_at(self, wake: Moment, truth: Model, start: Moment) -> F64 {
  var later = copy self
  later.run(truth, start - units.start_of(@minute), is_on: false)
  later.run(truth, wake - start, is_on: true)
  later.indoor
}

// Runs until a minute, with the heater on and off in turn for one to eight hours.
pub fn Home.run_at_random(edit self, truth: Model, until: Int, edit rng: random.Rng) {
  var is_on = rng.below(2) == 0
  while @minute < until {
    @run(truth, 1m * min(60 + 5 * rng.below(85), until - @minute), is_on)
    is_on = not is_on
  }
}

// Returns a model's root mean square miss after the minute `from`, in predictions of four hours.
// The heater has to have been fully on or off in each reading. Its heat is followed from when the
// home was new, so nothing is guessed.
pub fn Home.real_error(self, model: Model, from: Int) -> F64 {
  var indoor = 0.0, heat = 0.0, squares = List<F64>()
  for reading in @readings[1..] {
    for minute in reading.minute - @minutes_per_reading..reading.minute {
      outdoor = @outdoor_at(minute)
      (indoor, heat) = after_minute(model, indoor, heat, outdoor, reading.heater == 1.0, steps: 1)
    }

    if reading.minute > from { squares.push((reading.indoor - indoor).powi(2)) }
    if (reading.minute - from) % 240 == 0 { indoor = reading.indoor }
  }

  (squares.sum() / F64(squares.size)).sqrt()
}

// A house that follows its model's equations a second at a time, and whose gateway reports whenever
// a test says. Its sensor has no noise, and reports to 0.01 degrees.
pub type FineHome {
  pub readonly now: Moment,
  pub readonly indoor: F64 = 19.0,
  pub readonly readings: List<SentReading>,
  pub outdoor: Celsius,
  heat: F64 = 0.0,
  heated: Duration = 0s,  // since the newest reading
}

// The first reading is at `now`, with a cold heater.
pub fn FineHome.new(now: Moment, outdoor: Celsius) -> FineHome {
  FineHome { now, readings: [SentReading { at: now, indoor: 19.0, outdoor, heater: 0.0 }], outdoor }
}

pub fn FineHome.run(edit self, truth: Model, time: Duration, is_on: Bool) {
  for _ in 0..time.seconds() {
    @heat += ((if is_on { 1.0 } else { 0.0 }) - @heat) / truth.lag_minutes / 60.0
    @indoor += (truth.heat_loss * (@outdoor - @indoor) + truth.heater_strength * @heat) / 3600.0
  }

  @now += time
  if is_on { @heated += time }
}

pub fn FineHome.report(edit self) {
  heater = @heated.float_seconds() / (@now - @readings[@readings.size - 1].at).float_seconds()
  indoor = (@indoor * 100.0).round() / 100.0
  @readings.push(SentReading { at: @now, indoor, outdoor: @outdoor, heater })
  @heated = 0s
}

// Runs for five minutes, with the heater on at first. The gateway reports the switch and the end.
// `weather` gives the outdoor temperature at a time.
pub fn FineHome.pulse(edit self, truth: Model, on: Duration, weather: fn(Moment) -> Celsius) {
  for second in 1..=300 {
    @run(truth, 1s, is_on: 1s * second <= on)
    if second % 60 == 0 { @outdoor = weather(@now) }
    if second == 300 or 1s * second == on { @report() }
  }
}

// Returns what a gateway would send of readings that were taken on whole minutes.
pub fn as_sent(readings: [MinuteReading]) -> List<SentReading> {
  readings.map(reading => SentReading {
    at: Moment.from_seconds(reading.minute * 60),
    indoor: reading.indoor,
    outdoor: reading.outdoor,
    heater: reading.heater,
  })
}

// Returns the minute at a time of a day. The first day is day 1.
pub fn on_day(day: Int, time: Duration) -> Int { (day - 1) * 1440 + time.seconds() / 60 }

// Returns the temperature after the heater has been off for a while, and then on.
pub fn after_night(truth: Model, first: F64, outdoor: F64, off: Duration, on: Duration) -> F64 {
  var indoor = first, heat = 0.0
  for minute in 0..(off + on).seconds() / 60 {
    (indoor, heat) = after_minute(truth, indoor, heat, outdoor, minute >= off.seconds() / 60)
  }

  indoor
}

// A night's outdoor temperature, which goes in a straight line from each hour to the next.
pub data Weather { from: Moment, hourly: List<Celsius> }

pub fn Weather.forecast(self) -> List<Point> {
  List.filled_by(@hourly.size, hour => Point { at: @from + 1h * hour, outdoor: @hourly[hour] })
}

// Returns the temperature at `wake` of a home that's at `first` degrees `now`, with a cold heater
// that comes on at `start`. The times are whole minutes, and it steps as a Home does.
pub fn Weather.indoor_at(
  self,
  wake: Moment,
  truth: Model,
  first: F64,
  now: Moment,
  start: Moment,
) -> F64 {
  var indoor = first, heat = 0.0
  for minute in (now - @from).seconds() / 60..(wake - @from).seconds() / 60 {
    share = F64(minute % 60) / 60.0
    outdoor = (1.0 - share) * @hourly[minute / 60] + share * @hourly[minute / 60 + 1]
    is_on = @from + 1m * minute >= start
    (indoor, heat) = after_minute(truth, indoor, heat, outdoor, is_on, steps: 1)
  }

  indoor
}

fn after_minute(
  truth: Model,
  indoor_before: F64,
  heat_before: F64,
  outdoor: F64,
  is_on: Bool,
  steps: Int = 4,
) -> (F64, F64) {
  var indoor = indoor_before, heat = heat_before
  for _ in 0..steps {
    heat += ((if is_on { 1.0 } else { 0.0 }) - heat) / truth.lag_minutes / F64(steps)
    indoor += (truth.heat_loss * (outdoor - indoor) + truth.heater_strength * heat)
      / F64(60 * steps)
  }

  (indoor, heat)
}
