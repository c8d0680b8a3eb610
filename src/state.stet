// The saved data.
import server/saved_state
import server/store
import ./fitting { Split }
import ./house { House, Rated, Verdict }
import ./merging { Merger }
import ./model { Model }
import ./readings { MinuteReading, SavedReading }
import ./refusal { Refusal }
import ./units { Minute, minutes_per_day }

const max_houses = 100_000

// A house keeps this many of its newest days that have readings.
pub const max_days = 60

// One UTC day's readings as they were sent, in order of time. `extra_count` is how many of them
// aren't the first in their minute.
data Day { readings: List<SavedReading> = [], extra_count: Int = 0 }

fn Day.new(take readings: List<SavedReading>) -> Day {
  minutes = readings.chunks_by(reading => reading.minute).size
  Day { extra_count: readings.size - minutes, readings }
}

fn Day.minute_count(self) -> Int { @readings.size - @extra_count }

pub type State {
  houses: store.Table<Text, House> = store.Table(max_rows: max_houses),
  last_serial: Int = 0,
  days: store.Table<(Text, Int), Day> = store.Table(),
}

pub State is store.Tables

pub const database = saved_state.Database<State>.new()

pub State is saved_state.Stored {
  fn rules(_before: State, _after: State, edit _tx: saved_state.Tx) {}
}

// ## Readings

// The readings may come in any order. One replaces another for the same millisecond, so it's safe
// to send them twice.
pub fn State.save_readings(edit self, name: Str, readings: [SavedReading], now: Moment) {
  // No upload loses or changes any house's model.
  claim every other: Text {
    if (old @houses).row(other) is some(before) {
      @houses.row(other) is some(after) and identical(after.current, before.current)
    }
  }

  // Such a reading would pass for the newest until its date came, and push real days out.
  latest_allowed = units.minute_of(now + 5m)
  if readings.any(reading => reading.minute > latest_allowed) { fail Refusal.future_reading }

  if not @houses.has(name) {
    if @houses.size() >= max_houses { fail Refusal.too_many_houses }
    @last_serial += 1
    @houses.insert(name, House(@last_serial))
  }

  var is_changed = false
  for number, added in readings.group_by(reading => reading.minute.floor_div(minutes_per_day)) {
    known = @days.get((name, number)) else Day {}
    in_order = earliest_of_each_second(known.readings + added)
    if not tell_same(in_order, known.readings) { is_changed = true }
    @days.put((name, number), Day(in_order))
  }

  if is_changed {
    var found = @house(name)
    found.note_changed_readings()
    @houses.put(name, found)
  }

  excess = @days.count_under(name) - max_days
  if excess > 0 { _ = @days.remove_range(:under(name), limit: excess) }
}

// A second's earliest reading tells the heating since the second before, and its others only a
// fraction of a second's. The last in the list wins a tie.
fn earliest_of_each_second(readings: [SavedReading]) -> List<SavedReading> {
  var by_second = Map<Int, SavedReading>()
  for reading in readings {
    edit kept = by_second.get_or_insert(reading.seconds_since_1970(), reading)
    if reading.millisecond <= kept.millisecond { kept = reading }
  }

  by_second.values().sorted_by(reading => reading.seconds_since_1970())
}

fn tell_same(readings: [SavedReading], others: [SavedReading]) -> Bool {
  if readings.size != others.size { return false }
  for at, reading in readings {
    if not reading.tells_same_as(others[at]) { return false }
  }

  true
}

// Readings that share a minute count as one.
pub fn State.minute_count(self, name: Str) -> Int {
  @days.all().under(name).map(row => row.value().minute_count()).sum()
}

// Returns a house's readings in order of time, merged into one for each minute that has any.
pub fn State.minute_readings(self, name: Str) -> List<MinuteReading> {
  if not @houses.has(name) { fail Refusal.unknown_house }
  var merger = Merger()
  for row in @days.all().under(name) { merger.add(row.value().readings) }
  merger.merged
}

// Returns those from `oldest` on, without reading the days before it.
fn State.minute_readings_since(self, name: Str, oldest: Minute) -> List<MinuteReading> {
  var merger = Merger()
  for row in @days.all().under(name).from((name, oldest.floor_div(minutes_per_day))) {
    readings = row.value().readings
    merger.add(readings[readings.partition_point(reading => reading.minute < oldest)..])
  }

  merger.merged
}

// Returns those from the last one before `oldest` on, so that any gap which ends after it shows.
pub fn State.minute_readings_reaching(self, name: Str, oldest: Minute) -> List<MinuteReading> {
  for row in @days.all().under(name).through((name, oldest.floor_div(minutes_per_day))).reversed() {
    if row.value().readings.last_where(reading => reading.minute < oldest) is some(before) {
      return @minute_readings_since(name, before.minute)
    }
  }

  @minute_readings_since(name, oldest)
}

// Removes a house's readings and its model, if it has any.
pub fn State.forget(edit self, name: Str) {
  @houses.remove(name)
  _ = @days.remove_range(:under(name))
}

// ## Models

pub fn State.house(self, name: Str) -> House { @houses.get(name) else fail Refusal.unknown_house }

pub fn State.current_model(self, name: Str) -> Rated {
  @house(name).current else fail Refusal.no_model
}

// `seen` is the house as it was when the fit read its history.
pub fn State.consider(edit self, name: Str, seen: House, candidate: Model, days: Split) -> Verdict {
  // The heat on its way comes from the training days, and the samples from the held-back ones.
  claim before House.consider(found, considered, earlier, held_back, revision) {
    identical(considered, candidate)
      and revision == seen.revision
      and identical(earlier, days.training)
      and last fitting.judging_samples(challenger, holder, judged) returned samples
      and identical((challenger, holder, judged), (candidate, found.current?.model, days))
      and identical(held_back, samples)
  }

  edit found = @houses.get_to_edit(name) else fail Refusal.unknown_house
  if found.serial != seen.serial { fail Refusal.unknown_house }

  // Another fit may have replaced the model since this one began, so the samples are chosen here.
  held_back = fitting.judging_samples(candidate, found.current?.model, days)
  found.consider(candidate, days.training, held_back, seen.revision)
}
