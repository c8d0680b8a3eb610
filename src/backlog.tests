import ./readings { SentReading }

test "there's no room while too many readings wait, and there is once they're taken" {
  var backlog = Backlog(tasks.Notify.new())
  reading = SentReading { at: Moment.epoch(), indoor: 20.0, outdoor: 5.0, heater: 0.0 }
  call = HistoryCall { house: "elm", readings: List.filled(max_unsaved_weight / 2, reading) }
  for id in 0..2 {
    expect backlog.has_room()
    backlog.add(Job { id, step: :history(call) })
  }

  expect not backlog.has_room()
  expect backlog.next_job()?.id == 0
  expect backlog.has_room() and not backlog.is_done()
}

test "only so many fits may wait" {
  var backlog = Backlog(tasks.Notify.new())
  for id in 0..max_waiting_fits { expect backlog.add_fit(FitJob { id, house: "elm" }) }
  expect not backlog.add_fit(FitJob { id: -1, house: "elm" })
  expect backlog.next_fit()?.id == 0
}
