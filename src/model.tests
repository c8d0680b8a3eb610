const house = Model { heat_loss: 0.1, heater_strength: 3.0, lag_minutes: 30.0 }

fn room_after(minutes: Int, heater: Power) -> Room {
  var room = Room { unheated: 20.0, heat: 0.0 }
  for _ in 0..minutes { house.step(edit room, 0.0, heater) }
  room
}

test "an unheated house cools by Newton's law" {
  expect (room_after(600, 0.0).indoor() - 20.0 * (-1.0).exp()).abs() < 0.01
}

test "the heat gets about two thirds of the way in one lag" {
  expect (room_after(30, 1.0).heat - 0.632).abs() < 0.01
}

test "a heated house settles where its loss matches its heater" {
  expect (room_after(20_000, 0.5).indoor() - 15.0).abs() < 0.001
}
