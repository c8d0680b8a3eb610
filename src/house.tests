import ./simulation { brick, cabin, Simulation }

fn days_of(truth: Model, first_day: Int) -> List<Sample> {
  Simulation { truth, first_day, days: 2 }.readings().map(reading => Sample { reading })
}

test "the first model is adopted, and only a better one replaces it" {
  var house = House(1)
  days = days_of(brick, 0)
  expect house.consider(cabin, [], days) is Verdict { is_adopted: true, previous_error: none, .. }
  expect house.consider(brick, [], days).is_adopted
  expect not house.consider(cabin, [], days).is_adopted
  expect house.current?.model == brick and house.current?.version == 2
}

test "a tie keeps the old model" {
  var house = House(1)
  _ = house.consider(brick, [], days_of(brick, 0))
  expect not house.consider(brick, [], days_of(brick, 0)).is_adopted
  expect house.current?.version == 1
}

test "the old model is scored on the new days, and not by how well it once did" {
  var house = House(1)
  first = house.consider(brick, [], days_of(brick, 0))
  second = house.consider(cabin, [], days_of(cabin, 2))
  expect second.is_adopted and second.error > first.error
}

test "a model that's kept reports its error on the new days" {
  var house = House(1)
  _ = house.consider(cabin, [], days_of(cabin, 0))
  verdict = house.consider(Model { ..cabin, heater_strength: 50.0 }, [], days_of(brick, 2))
  expect not verdict.is_adopted
  expect house.current?.held_back_error == verdict.previous_error
}

test "a fit on older days can't undo a newer one" {
  var house = House(1)
  _ = house.consider(cabin, [], days_of(cabin, 2))
  expect house.consider(brick, [], days_of(brick, 0)) fails :superseded
  expect house.current?.model == cabin
}
