import random
import ./model { Room }
import ./nights { Night }
import ./readings { SentReading }
import ./sampling { Sample }
import ./scoring
import ./simulation { Airing, brick, Home, on_day, Simulation, Timetable, usual_timer }
import ./windows

const today = 20_000
const now = Moment.from_seconds(today * 86_400)

fn reading_at(minute: Int, indoor: units.Celsius = 20.0) -> MinuteReading {
  MinuteReading { minute, indoor, outdoor: 5.0, heater: 0.0 }
}

// Saves readings that were taken on whole minutes.
fn State.add(edit self, name: Str, readings: [MinuteReading]) {
  saved = readings.map(reading => {
    MinuteReading { minute, indoor, outdoor, heater, .. } = reading
    SavedReading { minute, indoor, outdoor, heater }
  })

  @save_readings(name, saved, now)
}

test "readings come back in order, and one that's sent again for the same instant replaces the first" (
  batches: List<List<(u8, u8)>>,
) {
  var state = State {}, latest = Map<Int, MinuteReading>()
  state.add("a", [])
  for batch in batches {
    readings = batch.map(((step, warmth)) => reading_at((Int(step) - 9) * 240, F64(warmth) / 4.0))
    state.add("a", readings)
    for reading in readings { latest[reading.minute] = reading }
  }

  expect state.minute_readings("a") == latest.values().sorted_by(reading => reading.minute)
  expect state.minute_count("a") == latest.size
}

test "a house's revision goes up exactly when its readings change" (
  batches: List<List<(u8, Bool)>>,
) {
  var state = State {}
  state.add("a", [])
  for batch in batches {
    (readings, revision) = (state.minute_readings("a"), state.house("a").revision)
    added = batch.map(
      ((step, is_warm)) => reading_at(Int(step) % 4 * 720, if is_warm { 20.0 } else { 15.0 })
    )
    state.add("a", added)
    expect state.house("a").revision - revision
      == if state.minute_readings("a") == readings { 0 } else { 1 }
  }
}

test "a faulty reading is saved, and isn't made newer by another faulty value" {
  var state = State {}
  state.add("a", [reading_at(0, 85.0)])
  state.add("a", [reading_at(0, 60.01)])
  expect state.minute_count("a") == 1 and state.house("a").revision == 1

  state.add("a", [reading_at(0, 60.0)])
  expect state.house("a").revision == 2
}

test "a house keeps its newest days, and doesn't push out another's" {
  var state = State {}
  state.add("ab", [reading_at(0)])
  daily = List.filled_by(max_days + 3, day => reading_at(day * minutes_per_day))
  state.add("a", daily)
  state.add("a", [reading_at(-1)])

  expect state.minute_readings("a") == daily[3..]
  expect state.minute_readings("ab") == [reading_at(0)]
}

test "the latest readings begin at the minute that's asked for, and are only the house's own" {
  var state = State {}
  readings = List.filled_by(12, step => reading_at((step - 6) * 480))
  for name in ["", "a", "ab", "b"] { state.add(name, readings) }

  oldest = each(-9999, -1441, -1440, -1, 0, 1, 480, 481, 2400, 9999)
  expect state.minute_readings_since("a", oldest)
    == readings.filter(reading => reading.minute >= oldest)
}

test "readings that reach a minute begin with the house's last one before it, however old" {
  var state = State {}
  readings = [-5000, -10, 0, 20, 1440, 9000].map(minute => reading_at(minute))
  state.add("a", readings)
  for name in ["", "ab"] { state.add(name, [reading_at(-6000), reading_at(5000)]) }

  (oldest, skipped) = each((-5000, 0), (-10, 0), (0, 1), (1, 2), (1440, 3), (8999, 4), (99_999, 5))
  expect state.minute_readings_reaching("a", oldest) == readings[skipped..]
}

test "a clock may be five minutes fast, and no more" {
  var state = State {}
  minute = today * minutes_per_day
  expect state.add("a", [reading_at(minute + 5)]) succeeds
  expect state.add("a", [reading_at(minute + 6)]) fails :future_reading
}

test "a house is known once it has a history, and has no model until a fit" {
  var state = State {}
  expect state.current_model("a") fails :unknown_house
  state.add("a", [])
  expect state.current_model("a") fails :no_model
}

test "a full server refuses a new house, but not an old one" {
  var state = State {}
  for number in 0..max_houses { state.add("{number}", []) }
  expect state.add("new", []) fails :too_many_houses
  expect state.add("7", [reading_at(0)]) succeeds
}

test "a fit that outlasts its house isn't given to a new one with the same name" {
  var state = State {}
  readings = Simulation { days: 2 }.readings()
  state.add("a", readings)
  seen = state.house("a")
  days = Split { training: [], held_back: readings }

  state.forget("a")
  expect state.consider("a", seen, brick, days) fails :unknown_house
  state.add("a", [])
  expect state.consider("a", seen, brick, days) fails :unknown_house
  expect state.consider("a", state.house("a"), brick, days).is_adopted
}

fn challenge(edit state: State, candidate: Model, held_back: [MinuteReading]) -> Verdict {
  state.consider("a", state.house("a"), candidate, Split { training: [], held_back })
}

// From a third to three times.
fn factor(step: u8) -> F64 { 3.0.pow((F64(step) - 127.5) / 127.5) }

// The house's model is nearly right, and the candidate may be wrong in any way. The test knows when
// the window was open, so it can score both without asking either.
test "a model is never replaced by one that predicts the unaired hours far worse" (
  heat_loss_step: u8,
  strength_step: u8,
  lag_step: u8,
  is_aired: Bool,
) {
  var home = Home(0, outdoor: 11.0), state = State {}
  airing = Airing(15h, if is_aired { 30m } else { 0m }, 0.6)
  home.follow(brick, Timetable([(6h, 9h)]).aired([airing]), on_day(3, 0h))
  state.add("a", home.readings)
  holder = Model { ..brick, heat_loss: 0.06 }
  expect challenge(edit state, holder, home.readings).is_adopted

  // One that has only the heater wrong explains the most hours, so it has the most to gain.
  candidate = Model {
    heat_loss: brick.heat_loss * each(1.0, factor(heat_loss_step)),
    heater_strength: brick.heater_strength * factor(strength_step),
    lag_minutes: brick.lag_minutes * factor(lag_step),
  }

  unaired = home.readings.map(reading => Sample {
    reading,
    is_set_aside: is_aired and 15 * 60 <= reading.minute % minutes_per_day <= 16 * 60,
  })

  old_error = scoring.error(holder, :after([]), unaired) else panic("there are no samples")
  new_error = scoring.error(candidate, :after([]), unaired) else panic("there are no samples")
  verdict = challenge(edit state, candidate, home.readings)
  if new_error > 1.5 * old_error { expect not verdict.is_adopted }
  if old_error > 1.5 * new_error { expect verdict.is_adopted }
}

// With many windows, one model may set aside the time around them, and the other just the windows.
// Returns whether the draftier one won, which rule 4 allows only if it missed a window.
fn challenge_true_model_with_draftier(seed: Int) -> Bool {
  var rng = random.new(seed), home = Home(0, outdoor: 4.0), state = State {}
  (count, first) = (1 + rng.below(12), 1m * rng.below(1440))
  airings = List.filled_by(count, part => {
    Airing(first + 24h / count * part, 3h / count, extra_loss: 0.1 + 0.5 * rng.float())
  })

  home.follow(brick, usual_timer.aired(airings), on_day(3, 0h))
  state.add("a", home.readings)
  too_drafty = Model { ..brick, heat_loss: brick.heat_loss * (1.05 + 0.1 * rng.float()) }
  expect challenge(edit state, brick, home.readings).error < 0.03
  if not challenge(edit state, too_drafty, home.readings).is_adopted { return false }

  // A window was open at a time that only the true model sets aside.
  seen = windows.set_aside(brick, :after([]), home.readings)
  seen_by_rival = windows.set_aside(too_drafty, :after([]), home.readings)
  missed = List.filled_by(seen.size, at => {
    seen[at].is_set_aside
      and not seen_by_rival[at].is_set_aside
      and airings.any(airing => airing.is_open(seen[at].reading.minute))
  })

  expect missed.has(true)

  // Without the hours that only the true model sets aside, it would have won.
  expect scoring.error(brick, :after([]), seen) is some(true_error)
    and scoring.error(too_drafty, :after([]), seen) is some(rival_error)
    and true_error < rival_error
  true
}

test "a draftier model only beats the true one on aired hours that it doesn't take for windows" (
  seed: u16,
) {
  _ = challenge_true_model_with_draftier(seed)
}

test "a draftier model that misses four windows wins on them" {
  expect challenge_true_model_with_draftier(6053)
}

// Judges a candidate as a fit of all the home's readings would.
fn challenge_at(edit state: State, candidate: Model, home: Home) -> Verdict {
  state.add("a", home.readings)
  state.consider("a", state.house("a"), candidate, fitting.split(home.readings))
}

// The home follows one of the two models, so nothing should be set aside. The test scores both by
// itself, from the heat that each would have had all along.
test "models are judged by their real errors, wherever the held-back days begin" (seed: u16) {
  var rng = random.new(seed), state = State {}
  truth = simulation.any_house(edit rng)
  rival = Model {
    heat_loss: truth.heat_loss * (0.9 + 0.2 * rng.float()),
    heater_strength: truth.heater_strength * (0.9 + 0.2 * rng.float()),
    lag_minutes: truth.lag_minutes * (0.5 + 0.5 * rng.float()),
  }

  (holder, candidate) = each((truth, rival), (rival, truth))
  var earlier = Home(0, outdoor: 4.0), home = Home(0, outdoor: 4.0)
  earlier.run_at_random(holder, 4 * minutes_per_day, edit rng)
  expect challenge_at(edit state, holder, earlier).error < 0.01

  home.run_at_random(truth, 4 * minutes_per_day + 5 * rng.below(288), edit rng)
  from = home.minute - 2 * minutes_per_day
  (old_error, new_error) = (home.real_error(holder, from), home.real_error(candidate, from))
  verdict = challenge_at(edit state, candidate, home)
  expect (verdict.error - new_error).abs() < 1e-6
  expect verdict.previous_error is some(degrees) and (degrees - old_error).abs() < 1e-6
  expect verdict.is_adopted == (new_error < old_error)
}

// ## Days that hardly test the heater

// The heater runs at part power in spells of any length, which come to a minute either side of two
// hours at full power, or to just that. Nothing else happens, so there's no window to set aside.
test "a house's model is challenged exactly if the held-back days have two hours of heating" (
  seed: u16,
) {
  var rng = random.new(seed), state = State {}
  minutes = each(119, 120, 121)
  var tenths = List.filled(2 * minutes_per_day, 0), left = 10 * minutes
  while left > 0 {
    at = rng.below(tenths.size)
    added = min(1 + rng.below(10), min(10 - tenths[at], left))
    tenths[at] += added
    left -= added
  }

  var room = Room { unheated: 20.0, heat: 0.0 }, readings: List<MinuteReading> = [reading_at(0)]
  for at, power in tenths {
    heater = F64(power) / 10.0
    brick.step(edit room, 5.0, heater)
    readings.push(MinuteReading { ..reading_at(at + 1, room.indoor()), heater })
  }

  state.add("a", readings)
  expect challenge(edit state, Model { ..brick, heat_loss: 0.055 }, readings).is_adopted
  before = state.house("a")
  if minutes >= 120 {
    expect challenge(edit state, brick, readings).is_adopted
  } else {
    expect challenge(edit state, brick, readings) fails :too_little_heating
    expect state.house("a") == before
  }
}

// Both models are the house as it was. Its heater may since have weakened by any amount, and a
// window may be open for any part of the heating.
test "a house's model is challenged exactly if a quarter of the heating is left to judge on" (
  seed: u16,
) {
  var rng = random.new(seed), home = Home(0, outdoor: F64(rng.below(10))), state = State {}
  model = Model { ..brick, heater_strength: 2.0 + 4.0 * rng.float(), lag_minutes: each(5.0, 25.0) }
  share = each(1.0, 0.2 + 0.8 * rng.float())
  weakened = Model { ..model, heater_strength: model.heater_strength * share }
  (heating, airing) = (1h + 5m * rng.below(36), 5m * rng.below(48))
  timetable = Timetable([(6h, 6h + heating)]).aired([Airing(6h, airing, 0.3)])
  home.follow(weakened, timetable, on_day(3, 0h))
  state.add("a", home.readings)
  expect challenge(edit state, model, home.readings).is_adopted
  before = state.house("a")

  seen = windows.set_aside(model, :after([]), home.readings)
  var judged = 0m
  for at in 1..seen.size {
    is_judged = not seen[at - 1].is_set_aside and not seen[at].is_set_aside
    if is_judged and seen[at].reading.heater == 1.0 { judged += 5m }
  }

  if judged * 4 >= heating * 2 {
    expect challenge(edit state, model, home.readings) succeeds
  } else {
    expect challenge(edit state, model, home.readings) fails :heating_unexplained
    expect state.house("a") == before
  }
}

// ## What a house holds of its gateway's readings

// A gateway's readings in order of time, from shortly before a midnight. They come from a second
// to 85 minutes apart, and half of the gateways never send two in a minute.
fn any_readings(edit rng: random.Rng) -> List<SentReading> {
  var at = Moment.epoch() - 1s * rng.below(1800), heater = 0.0, readings = List<SentReading>()
  (longest_waits, kinds) = ([20, 90, 300, 85 * 60], 1 + rng.below(4))
  shortest_wait = [1, 60][rng.below(2)]
  for _ in 0..300 {
    if rng.below(3) == 0 { heater = [0.0, 1.0, rng.float()][rng.below(3)] }
    readings.push(SentReading { at, indoor: 30.0 * rng.float(), outdoor: rng.float(), heater })
    at += 1s * (shortest_wait + rng.below(longest_waits[rng.below(kinds)]))
  }

  readings
}

fn State.upload(edit self, name: Str, readings: [SentReading]) {
  @save_readings(name, readings.map(reading => reading.to_saved()), now)
}

// Sends wrong values for some of the milliseconds, and then each reading at least once, in any
// order.
fn State.upload_untidily(edit self, name: Str, readings: [SentReading], edit rng: random.Rng) {
  mistaken = readings.filter(_ => rng.below(4) == 0)
  @upload(name, mistaken.map(it => SentReading { ..it, at: it.at + 999us, heater: 0.7 }))
  var shuffled = readings.list() + readings.filter(_ => rng.below(2) == 0)
  rng.shuffle(edit shuffled)
  for part in shuffled.chunks(50 + rng.below(400)) { @upload(name, part) }
}

// A model steps in whole minutes, so some seconds of heating may have to count in the next one.
fn expect_counted(held: [MinuteReading], sent: [SentReading]) {
  var reported_seconds = 0.0, counted_seconds = 0.0, newest = sent[0]
  for at, minute in sent.chunks_by(reading => units.minute_of(reading.at)) {
    for reading in minute {
      reported_seconds += reading.heater * (reading.at - newest.at).float_seconds()
      newest = reading
    }

    if at > 0 {
      counted_seconds += held[at].heater * F64(60 * (held[at].minute - held[at - 1].minute))
    }

    expect (counted_seconds - reported_seconds).abs() < 60.0
    expect held[at].minute == units.minute_of(newest.at)
    expect (held[at].indoor, held[at].outdoor) == (newest.indoor, newest.outdoor)
  }
}

test "all the heating that's reported is counted once, however the readings arrive" (seed: u16) {
  var rng = random.new(seed), state = State {}
  sent = any_readings(edit rng)
  minutes = sent.chunks_by(reading => units.minute_of(reading.at))
  state.upload("tidy", sent)
  state.upload_untidily("a", sent, edit rng)
  expect state.minute_count("a") == minutes.size

  held = state.minute_readings("a")
  expect held == state.minute_readings("tidy") and held.size == minutes.size
  expect_counted(held, sent)

  // A start and its nights are planned from readings that begin later, and count just the same.
  expect state.minute_readings_since("a", held[0].minute) == held
  recent = state.minute_readings_reaching("a", held[rng.below(held.size)].minute)
  expect_counted(recent, sent.filter(reading => units.minute_of(reading.at) >= recent[0].minute))
}

// Each second has up to four readings, at any instants and with any values.
test "a second's earliest reading counts, in whatever order they arrive" (seed: u16) {
  var rng = random.new(seed), state = State {}
  var earliest = List<SentReading>(), sent = List<SentReading>()
  for reading in any_readings(edit rng) {
    first = SentReading { ..reading, at: reading.at + 1ms * rng.below(999) }
    earliest.push(first)
    sent.push(first)
    for _ in 0..rng.below(4) {
      wait = 1ms * (1 + rng.below(999 - (first.at - reading.at).ms()))
      sent.push(SentReading {
        ..first,
        at: first.at + wait,
        indoor: 30.0 * rng.float(),
        heater: rng.float(),
      })
    }
  }

  state.upload("tidy", earliest)
  state.upload_untidily("a", sent, edit rng)
  expect state.minute_readings("a") == state.minute_readings("tidy")
}

test "a reading that was saved without its millisecond is replaced by any for its second" {
  var state = State {}
  state.save_readings(
    "a",
    [SavedReading { minute: 0, indoor: 20.0, outdoor: 5.0, heater: 0.0 }],
    now,
  )
  resent = SentReading {
    at: Moment.epoch() + each(0ms, 600ms, 999ms),
    indoor: 20.0,
    outdoor: 5.0,
    heater: 0.0,
  }

  indoor = each(20.0, 15.0)
  state.upload("a", [SentReading { ..resent, indoor }])
  expect state.minute_readings("a") == [reading_at(0, indoor)]
  expect state.house("a").revision == if indoor == 20.0 { 1 } else { 2 }
}

test "a heater that never changes is held as steady, however its readings are spaced" (seed: u16) {
  var rng = random.new(seed), state = State {}
  heater = each(0.0, 0.3, 1.0)
  state.upload("a", any_readings(edit rng).map(reading => SentReading { ..reading, heater }))
  expect state.minute_readings("a").all(reading => reading.heater == heater)
}

test "readings on whole minutes are held exactly as they were sent" (seed: u16) {
  var rng = random.new(seed), state = State {}
  var sent = any_readings(edit rng).map(it => SentReading { ..it, at: it.at.round_down(1m) })
  sent.dedup_by(reading => reading.at)
  state.upload("a", sent)
  expect state.minute_readings("a") == sent.map(it => MinuteReading {
    minute: units.minute_of(it.at),
    indoor: it.indoor,
    outdoor: it.outdoor,
    heater: it.heater,
  })
}

// ## The nights that a house's readings give

// Up to 20 days of readings at uneven times, with runs of heating and gaps of up to five days.
fn uneven_readings(edit rng: random.Rng) -> List<MinuteReading> {
  var readings = List<MinuteReading>(), minute = rng.below(10 * 1440), heater = 0.0
  (step, gap_odds) = ([5, 10, 30][rng.below(3)], [30, 300, 3000][rng.below(3)])
  while minute < 20 * 1440 {
    if rng.below(4) == 0 { heater = [0.0, 1.0, 1.0, 0.95, rng.float()][rng.below(5)] }
    readings.push(MinuteReading {
      minute,
      indoor: 25.0 * rng.float(),
      outdoor: 9.0 * rng.float(),
      heater,
    })

    longest = if rng.below(gap_odds) == 0 { [100, 7200][rng.below(2)] / step } else { 3 }
    minute += step * (1 + rng.below(longest))
  }

  readings
}

// Tries every stretch of readings as the run.
fn plain_end(readings: [MinuteReading], time: Int) -> Int? {
  var runs = List<(Int, Int)>()
  for first in 0..readings.size {
    for last in first..readings.size {
      if not (time - 360 < readings[last].minute <= time and readings[last].heater >= 0.95) {
        break
      }

      runs.push((readings[last].minute - readings[max(first - 1, 0)].minute, last))
    }
  }

  runs.max()?.1
}

// Follows the heat from the first reading of all, and the temperature from the beginning.
fn plain_prediction(model: Model, strength: F64, readings: [MinuteReading], beginning: Int) -> F64 {
  var heat: F64 = readings[0].heater, indoor: F64 = readings[beginning].indoor
  for at in 1..readings.size {
    (from, to) = (readings[at - 1], readings[at])
    if to.minute - from.minute > 90 { heat = to.heater }
    for _ in from.minute..to.minute {
      heat += (to.heater - heat) / model.lag_minutes
      loss = model.heat_loss * (indoor - (from.outdoor + to.outdoor) / 2.0)
      if at > beginning { indoor += (strength * heat - loss) / 60.0 }
    }
  }

  indoor
}

fn plain_nights(model: Model, readings: [MinuteReading], asked: Int, wake: Int) -> List<Night> {
  times = List.filled_by(15, day => wake - 1440 * (day + 1)).filter(time => time <= asked)
  times[..7].filter_map(time => {
    end = try plain_end(readings, time)
    latest = readings[end].minute - min(max(wake - asked, 60), 720)
    beginning = try readings.find_last_where(reading => reading.minute <= latest)
    for at in 0..end {
      if readings[at + 1].minute - readings[at].minute <= 90 { continue }
      minutes_before = readings[beginning].minute - readings[at + 1].minute
      if at >= beginning or F64(minutes_before) / model.lag_minutes < 5.0 { return none }
    }

    unheated = plain_prediction(model, 0.0, readings[..end + 1], beginning)
    predicted = plain_prediction(model, model.heater_strength, readings[..end + 1], beginning)
    if predicted - unheated < 1.0 { return none }
    measured = readings[end].indoor
    factor = (measured - unheated) / (predicted - unheated)
    Night { ended: readings[end].minute, predicted, measured, factor }
  })
}

fn State.nights(self, model: Model, asked: Int, wake: Int) -> List<Night> {
  fetched = @minute_readings_reaching("a", nights.oldest_needed(model, asked, wake))
  nights.recent(model, fetched, asked, wake)
}

test "the readings that a start fetches give the nights that a plain search of them all does" (
  seed: u16,
) {
  var rng = random.new(seed), state = State {}
  (model, readings) = (simulation.any_house(edit rng), uneven_readings(edit rng))
  state.add("a", readings)
  asked = 18 * 1440 + 5 * rng.below(3 * 288)
  wake = asked + 5 * rng.below(each(24, 288, 7 * 288))

  found = state.nights(model, asked, wake)
  wanted = plain_nights(model, readings, asked, wake)
  expect found.map(it => (it.ended, it.measured)) == wanted.map(it => (it.ended, it.measured))
  for at, night in found {
    expect (night.predicted - wanted[at].predicted).abs() < 1e-6
    expect (night.factor - wanted[at].factor).abs() < 1e-6
  }
}

test "a run that follows a silence of weeks lasts for all of it" {
  var state = State {}
  heaters = [(0, 0.0), (50_000, 1.0), (50_020, 1.0), (50_080, 1.0), (50_085, 0.0), (50_170, 1.0)]
  state.add("a", heaters.map(((at, heater)) => MinuteReading { ..reading_at(at), heater }))

  // The night begins at 50,020, which is five of this heater's lags after the silence.
  quick = Model { ..brick, lag_minutes: 4.0 }
  expect state.nights(quick, asked: 51_580, wake: 51_610).map(night => night.ended) == [50_080]
}
