// Finds the model with the least squared error on some samples. It searches for the lag, and at
// each lag for the heat loss. Given those two, the best strength has a formula.
import ./history { Sample }
import ./model {
  HeaterStrength, HeatLoss, Lag, max_heat_loss, max_lag, min_heat_loss, min_lag, Model,
}

// Each step leaves 62% of a range. These find the lag to 1%, and the heat loss to 0.1%.
const lag_steps = 14
const heat_loss_steps = 19

// Returns none if no plausible house explains the samples.
pub fn best_model(samples: [Sample]) -> Model? {
  lag = Lag(minimize(min_lag, max_lag, lag_steps, tried => {
    best_strength(samples, best_heat_loss(samples, tried), tried).squares
  }))

  // A search that ends at an edge hasn't found a minimum. A stuck sensor leads there.
  heat_loss = best_heat_loss(samples, lag)
  if heat_loss < 1.01 * min_heat_loss or heat_loss > 0.99 * max_heat_loss { return none }

  heater_strength = try HeaterStrength.of(best_strength(samples, heat_loss, lag).strength)
  Model { heat_loss, heater_strength, lag_minutes: lag }
}

fn best_heat_loss(samples: [Sample], lag: Lag) -> HeatLoss {
  minimize(min_heat_loss, max_heat_loss, heat_loss_steps, tried => {
    best_strength(samples, tried, lag).squares
  })
}

data Solution { strength: F64, squares: F64 }

fn best_strength(samples: [Sample], heat_loss: HeatLoss, lag: Lag) -> Solution {
  unit_heater = Model { heat_loss, heater_strength: 1.0, lag_minutes: lag }
  var needed_squares = 0.0, warmth_squares = 0.0, products = 0.0
  history.replay(unit_heater, :steady, samples, history.horizon_minutes, (at, room) => {
    needed = samples[at].reading.indoor - room.unheated
    needed_squares += needed * needed
    warmth_squares += room.warmth * room.warmth
    products += needed * room.warmth
  })

  // A heater can't cool, so the best that it can do may be nothing.
  strength = if products > 0.0 { products / warmth_squares } else { 0.0 }
  Solution { strength, squares: needed_squares - strength * products }
}

// Returns where `cost` is lowest, strictly between two positive numbers. It's a golden-section
// search on their logarithms.
fn minimize(lowest: F64, highest: F64, steps: Int, cost: fn(F64) -> F64) -> F64 {
  kept = (5.0.sqrt() - 1.0) / 2.0
  var low = lowest.ln(), high = highest.ln()
  var left = high - kept * (high - low), right = low + kept * (high - low)
  var left_cost = cost(left.exp()), right_cost = cost(right.exp())
  for _ in 0..steps {
    if left_cost <= right_cost {
      high = right
      right = left
      right_cost = left_cost
      left = high - kept * (high - low)
      left_cost = cost(left.exp())
    } else {
      low = left
      left = right
      left_cost = right_cost
      right = low + kept * (high - low)
      right_cost = cost(right.exp())
    }
  }

  ((low + high) / 2.0).exp()
}
