// A scene's fits take no time, so one hardly ever overtakes another. These tests call the server's
// own functions on a fake disk, and hold each fit up for as long as they choose.
import system { FakeDisk }
import tasks
import ./model { Model }
import ./simulation {
  as_sent, brick, cabin, Home, on_day, radiators, Simulation, unheated, usual_timer,
}
import ./tolerance { is_within }

with Fs, Disk, FileInfo, FileControl = FakeDisk.new()

fn empty_store() -> saved_state.OpenStore<State> {
  database.open_in("data", saved_state.Options {})
}

fn upload(readings: [MinuteReading]) {
  expect save_history(HistoryCall { house: "elm", readings: as_sent(readings) }) is :saved(_)
}

fn days_of(truth: Model) -> List<MinuteReading> {
  Simulation { truth, days: 5, minutes_per_reading: 30 }.readings()
}

type Ending = adopted | turned_down | refused(Refusal)

// The fit reads its history at once, and offers its model after about `time`.
fn slow_fit(time: Duration) -> Ending {
  reply = fit("elm", _ => { _ = tasks.sleep(time / fitting.rounds) }) catch refusal {
    return :refused(refusal)
  }

  :fitted(fitted) = reply else panic("a fit ends with fitted")
  if fitted.adopted { :adopted } else { :turned_down }
}

// Three clients each send readings and then fit them, a second apart. `places` has the order in
// which their fits finish.
fn race(uploads: [List<MinuteReading>], places: [Int]) -> List<Ending> {
  tasks.map_index(3, client => {
    _ = tasks.sleep(1s * client)
    upload(uploads[client])
    slow_fit(1m * places[client])
  })
}

fn each_order() -> [Int; 3] {
  each([1, 2, 3], [1, 3, 2], [2, 1, 3], [2, 3, 1], [3, 1, 2], [3, 2, 1])
}

test "of several fits on the same readings, just the first to finish is adopted"
    with saved_state.Store = empty_store() {
  places = each_order()
  for client, ending in race(List.filled(3, days_of(brick)), places) {
    expect ending == if places[client] == 1 { :adopted } else { :turned_down }
  }

  expect database.state().current_model("elm").version == 1
}

test "a fit on unheated days is refused if another has given the house a model since it began"
    with saved_state.Store = empty_store() {
  var home = Home(0, outdoor: 4.0, minutes_per_reading: 30)
  home.follow(brick, usual_timer, on_day(4, 0h))
  home.follow(brick, unheated, on_day(6, 0h))

  places = each_order()
  for client, ending in race(List.filled(3, home.readings), places) {
    expect ending == if places[client] == 1 { :adopted } else { :refused(:too_little_heating) }
  }
}

test "a fit that's overtaken by a forget and a new history leaves the new house alone"
    with saved_state.Store = empty_store() {
  upload(days_of(cabin))
  (first, second) = tasks.all(
    () => slow_fit(2m),
    () => {
      _ = tasks.sleep(1s)
      _ = forget("elm")
      upload(days_of(brick))
      slow_fit(each(1m, 3m))
    },
  )

  expect first == :refused(:unknown_house) and second == :adopted
  expect is_within(:five_percent_loose_lag, database.state().current_model("elm").model, brick)
}

test "a slow fit never undoes one on newer readings" with saved_state.Store = empty_store() {
  newest = days_of(brick)

  // The later uploads add newer days, correct the readings, or fill in a gap.
  uploads: List<List<MinuteReading>> = each(
    [newest[..220], newest[220..230], newest[230..]],
    [days_of(cabin), days_of(radiators), newest],
    [newest[..220] + newest[230..], newest[220..225], newest[225..230]],
  )

  places = each_order()
  for client, ending in race(uploads, places) {
    is_overtaken = places[client + 1..].any(place => place < places[client])
    expect (ending == :refused(:superseded)) == is_overtaken
  }

  expect is_within(:five_percent_loose_lag, database.state().current_model("elm").model, brick)
}
