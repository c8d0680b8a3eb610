// Finds the model with the least squared error on some samples. It searches for the lag, and at
// each lag for the heat loss. Given those two, formulas give the best strength and the heat that
// was on its way at the first sample, which no reading tells.
import ./model {
  HeaterStrength, HeatLoss, Lag, max_heat_loss, max_lag, min_heat_loss, min_lag, Model,
}
import ./sampling { Sample }
import ./scoring
import ./stored_heat
import ./units { Power }

// Each step leaves 62% of a range. These find the lag to 1%, and the heat loss to 0.1%.
const lag_steps = 14
const heat_loss_steps = 19

// `first_heat` is how much of full power was reaching the room at the first sample.
pub data Fit { model: Model, first_heat: Power }

// Returns none if no plausible house explains the samples. The first heat is taken to be the first
// sample's `heater`, unless another divides the squared error by more than `min_gain`. A thorough
// search takes twice as long, and tells a house from its twin. It also tries `likely_lag`, since
// the error can have several dips, and a search finds just one.
pub fn best_fit(
  samples: [Sample],
  min_gain: F64,
  is_thorough: Bool,
  likely_lag: Lag? = none,
) -> Fit? {
  if samples.is_empty() { return none }
  problem = Problem { samples, min_gain }
  best = if is_thorough { problem.search_both_twins(likely_lag) } else { problem.search(:any) }

  // A search that ends at an edge hasn't found a minimum. A stuck sensor leads there.
  if best.heat_loss < 1.01 * min_heat_loss or best.heat_loss > 0.99 * max_heat_loss { return none }

  heater_strength = try HeaterStrength.of(best.strength)
  found = Model { heat_loss: best.heat_loss, heater_strength, lag_minutes: best.lag }
  Fit { model: found, first_heat: best.first_heat }
}

data Problem { samples: [Sample], min_gain: F64 }

// `cost` is the mean squared error, times `min_gain` if the first heat was fitted.
data Solution { heat_loss: HeatLoss, lag: Lag, strength: F64, first_heat: Power, cost: F64 }

// A house takes 60 / heat_loss minutes to cool, in the sense that its heater takes a lag to warm
// up. Its twin has those two times swapped, and answers the heater in just the same way, so only
// changing weather tells them apart. A search of any house may settle on either.
type Houses = any | heater_is_quicker | heater_is_slower

// Nearly every real heater is quicker than its house, so the other twin has to be clearly better.
// It forgets a noisy reading sooner, which alone can take a third off its error. The hundredth of
// a degree allows for where each search stopped.
fn Problem.search_both_twins(self, likely_lag: Lag?) -> Solution {
  var usual = @search(:heater_is_quicker)
  if likely_lag is some(lag) {
    likely = @best_at(lag, :heater_is_quicker)
    if likely.cost < usual.cost { usual = likely }
  }

  other = @search(:heater_is_slower)
  if 1.5 * other.cost.sqrt() + 0.01 < usual.cost.sqrt() { other } else { usual }
}

fn Problem.search(self, houses: Houses) -> Solution {
  shortest = if houses is :heater_is_slower { 60.0 / max_heat_loss } else { min_lag }
  @best_at(minimize(shortest, max_lag, lag_steps, tried => @best_at(tried, houses).cost), houses)
}

fn Problem.best_at(self, lag: Lag, houses: Houses) -> Solution {
  (lowest, highest) = match houses {
    :any => (min_heat_loss, max_heat_loss)
    :heater_is_quicker => (min_heat_loss, min(60.0 / lag, max_heat_loss))
    :heater_is_slower => (60.0 / lag, max_heat_loss)
  }

  @solve(minimize(lowest, highest, heat_loss_steps, tried => @solve(tried, lag).cost), lag)
}

fn Problem.solve(self, heat_loss: HeatLoss, lag: Lag) -> Solution {
  sums = sums_for(Model { heat_loss, heater_strength: 1.0, lag_minutes: lag }, @samples)
  var first_heat = @samples[0].reading.heater
  var cost = sums.mean_square(first_heat)

  // If the ideal is out of range, the best that's in range is at one of the ends.
  for tried in [0.0, 1.0, sums.ideal_first_heat()] {
    heat = Power.of(tried) else continue
    tried_cost = sums.mean_square(heat) * @min_gain
    if tried_cost < cost {
      first_heat = heat
      cost = tried_cost
    }
  }

  Solution { heat_loss, lag, strength: sums.best_strength(first_heat), first_heat, cost }
}

// Sums of the products of three amounts that each prediction has, in degrees:
// - `needed` is what heating has to add for the prediction to be right.
// - `warmth` is what a heater of strength 1 adds, if it's cold at the first sample.
// - `leftover` is how much more it adds if it's at full heat there.
data Sums {
  count: Int = 0,
  needed_squares: F64 = 0.0,
  warmth_squares: F64 = 0.0,
  leftover_squares: F64 = 0.0,
  needed_warmth: F64 = 0.0,
  needed_leftover: F64 = 0.0,
  warmth_leftover: F64 = 0.0,
}

fn sums_for(unit_heater: Model, samples: [Sample]) -> Sums {
  // The first heat fades, so a long history's later samples needn't be replayed twice.
  faded_at = samples.partition_point(sample => {
    stored_heat.oldest_remembered(unit_heater, sample.reading.minute) <= samples[0].reading.minute
  })

  early = samples[..faded_at]
  var from_full = List.filled(early.size, 0.0)
  scoring.replay(unit_heater, :heat(1.0), early, scoring.horizon_minutes, (at, room) => {
    from_full[at] = room.warmth
  })

  var sums = Sums {}
  scoring.replay(unit_heater, :heat(0.0), samples, scoring.horizon_minutes, (at, room) => {
    needed = samples[at].reading.indoor - room.unheated
    sums.count += 1
    sums.needed_squares += needed * needed
    sums.warmth_squares += room.warmth * room.warmth
    sums.needed_warmth += needed * room.warmth
    if at < faded_at {
      leftover = from_full[at] - room.warmth
      sums.leftover_squares += leftover * leftover
      sums.needed_leftover += needed * leftover
      sums.warmth_leftover += room.warmth * leftover
    }
  })

  sums
}

// Returns the first heat with the least squares, or NaN if the samples can't tell.
fn Sums.ideal_first_heat(self) -> F64 {
  (@needed_leftover * @warmth_squares - @needed_warmth * @warmth_leftover)
    / (@needed_warmth * @leftover_squares - @needed_leftover * @warmth_leftover)
}

fn Sums.best_strength(self, first_heat: Power) -> F64 {
  products = @needed_warmth + first_heat * @needed_leftover
  added_squares =
    @warmth_squares + first_heat * (2.0 * @warmth_leftover + first_heat * @leftover_squares)

  // A heater can't cool, so the best that it can do may be nothing.
  if products > 0.0 { products / added_squares } else { 0.0 }
}

// Returns the mean squared error at the best strength.
fn Sums.mean_square(self, first_heat: Power) -> F64 {
  explained = @best_strength(first_heat) * (@needed_warmth + first_heat * @needed_leftover)
  (@needed_squares - explained) / F64(@count)
}

// Returns where `cost` is lowest, strictly between two positive numbers. It's a golden-section
// search on their logarithms.
pub fn minimize(lowest: F64, highest: F64, steps: Int, cost: fn(F64) -> F64) -> F64 {
  kept = (5.0.sqrt() - 1.0) / 2.0
  var low = lowest.ln(), high = highest.ln()
  var left = high - kept * (high - low), right = low + kept * (high - low)
  var left_cost = cost(left.exp()), right_cost = cost(right.exp())
  for _ in 0..steps {
    if left_cost <= right_cost {
      high = right
      right = left
      right_cost = left_cost
      left = high - kept * (high - low)
      left_cost = cost(left.exp())
    } else {
      low = left
      left = right
      left_cost = right_cost
      right = low + kept * (high - low)
      right_cost = cost(right.exp())
    }
  }

  ((low + high) / 2.0).exp()
}
