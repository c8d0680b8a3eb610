import ./sampling { samples_of }
import ./simulation { brick, cabin, Simulation }

fn days_of(truth: Model, first_day: Int) -> List<Sample> {
  samples_of(Simulation { truth, first_day, days: 2 }.readings())
}

test "the first model is adopted, and only a better one replaces it" {
  var house = House(1)
  days = days_of(brick, 0)
  expect house.consider(cabin, [], days, revision: 1)
    is Verdict { is_adopted: true, previous_error: none, .. }
  expect house.consider(brick, [], days, revision: 1).is_adopted
  expect not house.consider(cabin, [], days, revision: 1).is_adopted
  expect house.current?.model == brick and house.current?.version == 2
}

test "a tie keeps the old model" {
  var house = House(1)
  _ = house.consider(brick, [], days_of(brick, 0), revision: 1)
  expect not house.consider(brick, [], days_of(brick, 0), revision: 1).is_adopted
  expect house.current?.version == 1
}

test "the old model is scored on the new days, and not by how well it once did" {
  var house = House(1)
  first = house.consider(brick, [], days_of(brick, 0), revision: 1)
  second = house.consider(cabin, [], days_of(cabin, 2), revision: 1)
  expect second.is_adopted and second.error > first.error
}

test "a model that's kept reports its error on the new days" {
  var house = House(1)
  _ = house.consider(cabin, [], days_of(cabin, 0), revision: 1)
  verdict =
    house.consider(Model { ..cabin, heater_strength: 50.0 }, [], days_of(brick, 2), revision: 1)
  expect not verdict.is_adopted
  expect house.current?.held_back_error == verdict.previous_error
}

test "a fit on older days can't undo a newer one" {
  var house = House(1)
  _ = house.consider(cabin, [], days_of(cabin, 2), revision: 1)
  expect house.consider(brick, [], days_of(brick, 0), revision: 1) fails :superseded
  expect house.current?.model == cabin
}

test "a fit on readings that have since changed can't undo one on the new ones" {
  var house = House(1)
  _ = house.consider(brick, [], days_of(brick, 0), revision: each(1, 3))

  // It makes no difference whether the newer fit's model was adopted.
  expect not house.consider(cabin, [], days_of(brick, 0), revision: 3).is_adopted
  expect house.consider(cabin, [], days_of(cabin, 0), revision: 2) fails :superseded
  expect house.current?.model == brick
}
