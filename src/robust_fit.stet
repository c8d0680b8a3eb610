// Finds the model that explains most of a history, however badly it misses the rest. Least squares
// can't: it bends a model toward any open windows, until they no longer stand out from it.
//
// The history is cut into short stretches. At a given lag, each one's change in temperature is
// linear in three unknowns, so they're solved for again and again, with less and less weight on the
// stretches that don't fit. That's rougher than least squares, and only has to find the windows.
import sorted
import vectors { Vec3, vec3 }
import ./least_squares { Fit }
import ./model { HeaterStrength, HeatLoss, Lag, max_lag, min_heat_loss, min_lag, Model }
import ./sampling { Sample }
import ./scoring
import ./units { Power }

const stretch_minutes = 20

// The cost has several dips, so lags all over the range are tried before the best is refined.
const lags_tried = 32
const lag_steps = 6

// The first pass weighs all stretches alike. The tolerance then shrinks by this much at each one,
// from a degree to the sensor's own.
const passes = 12
const tightening = 0.6

// A miss of this many degrees is always tolerated.
const min_tolerance = 0.03

// The sun and the people in a house don't add more degrees than this in one stretch.
const max_free_warmth = 0.5

// If a model is too warm for more of the time than this, it has taken sunny hours for the usual.
const max_share_aired = 0.4

// A model is clearly better than another if it has under this share of its cost.
const clearly_better = 0.85

// Returns none unless a plausible house explains clearly more of the samples than `rival` does.
pub fn better_than(rival: Fit?, samples: [Sample]) -> Fit? {
  problem = Problem { samples, tolerance: max(min_tolerance, 2.0 * jitter(samples)) }
  best = try problem.search()
  if rival is some(fit) and best.cost >= clearly_better * problem.cost_of(fit) { return none }
  best.fit
}

// Returns how unevenly the readings usually change, which measures a sensor's noise. A coarse one
// stands still most of the time, so that's left out, and the answer is then the size of its steps.
fn jitter(samples: [Sample]) -> F64 {
  indoor = samples.map(sample => sample.reading.indoor)
  var bends = List<F64>()
  for at in 2..indoor.size {
    if not samples[at - 2..=at].all(sample => sample.is_usable()) { continue }
    bend = (indoor[at] - 2.0 * indoor[at - 1] + indoor[at - 2]).abs()
    if bend > 1e-6 { bends.push(bend) }
  }

  if sorted.quantiles(bends, [0.5]) is some([median]) { median } else { 0.0 }
}

// A stretch counts as explained if it's missed by less than about `tolerance` degrees.
data Problem { samples: [Sample], tolerance: F64 }

data Solution { fit: Fit, cost: F64 }

// The heat loss, the heater's strength, and that strength times the first heat.
type Unknowns = Vec3<F64>

// `change` is how many degrees the house gained, and `effects` is how many it would gain from one
// unit of each unknown.
data Stretch { change: F64 = 0.0, effects: Vec3<F64> = Vec3.zero() }

// Returns how many more degrees the house lost than it should have.
fn Stretch.drop(self, unknowns: Unknowns) -> F64 { unknowns.dot(@effects) - @change }

// Which misses the early passes give up on. If a window is open for most of the heating, only
// `drops` finds the heater. But that takes the sun for part of the heater, and `any` doesn't.
type Outliers = any | drops

fn Problem.search(self) -> Solution? {
  ratio = (max_lag / min_lag).pow(1.0 / F64(lags_tried))
  lags = List.filled_by(lags_tried, at => min_lag * ratio.pow(F64(at) + 0.5))
  near = lags[try lags.map(lag => @cost_at(lag)).find_min_by(cost => cost)]
  (shortest, longest) = (max(near / ratio, min_lag), min(near * ratio, max_lag))
  @best_at(least_squares.minimize(shortest, longest, lag_steps, lag => @cost_at(lag)))
}

fn Problem.cost_at(self, lag: Lag) -> F64 { @best_at(lag)?.cost else F64.infinity() }

fn Problem.best_at(self, lag: Lag) -> Solution? {
  stretches = @stretches(lag)
  solutions = Outliers.all.filter_map(outliers => {
    unknowns = @solve(stretches, outliers)
    aired = stretches.count(stretch => stretch.drop(unknowns) > 2.0 * @tolerance)
    if F64(aired) >= max_share_aired * F64(stretches.size) { return none }
    some(Solution { fit: try plausible_fit(unknowns, lag), cost: @cost(unknowns, stretches) })
  })

  solutions.min_by(solution => solution.cost)
}

fn plausible_fit(unknowns: Unknowns, lag: Lag) -> Fit? {
  model = Model {
    heat_loss: try HeatLoss.of(unknowns.x),
    heater_strength: try HeaterStrength.of(unknowns.y),
    lag_minutes: lag,
  }

  // With a short lag, one stretch alone tells the first heat, so its noise can put it out of range.
  Fit { model, first_heat: try Power.of((unknowns.z / unknowns.y).clamp(0.0, 1.0)) }
}

fn Problem.stretches(self, lag: Lag) -> List<Stretch> {
  unit_heater = Model { heat_loss: min_heat_loss, heater_strength: 1.0, lag_minutes: lag }
  var from_full = List.filled(@samples.size, 0.0)
  scoring.replay(unit_heater, :heat(1.0), @samples, 0, (at, room) => from_full[at] = room.warmth)

  var stretches = List<Stretch>(), latest = Stretch {}, length = 0
  scoring.replay(unit_heater, :heat(0.0), @samples, 0, (at, room) => {
    (from, to) = (@samples[at - 1].reading, @samples[at].reading)
    minutes = to.minute - from.minute
    difference = (from.outdoor - from.indoor + to.outdoor - to.indoor) / 2.0
    leftover = from_full[at] - room.warmth
    latest.change += to.indoor - from.indoor
    latest.effects += vec3(difference * F64(minutes) / 60.0, room.warmth, leftover)
    length += minutes
    if length >= stretch_minutes {
      stretches.push(replace(edit latest, Stretch {}))
      length = 0
    }
  })

  stretches
}

fn Problem.cost_of(self, fit: Fit) -> F64 {
  Model { heat_loss, heater_strength, lag_minutes } = fit.model
  unknowns = vec3<F64>(heat_loss, heater_strength, heater_strength * fit.first_heat)
  @cost(unknowns, @stretches(lag_minutes))
}

// Returns about how many stretches are left unexplained.
fn Problem.cost(self, unknowns: Unknowns, stretches: [Stretch]) -> F64 {
  stretches.sum(stretch => {
    drop = stretch.drop(unknowns)

    // A house that never warms or cools explains all the hours that a thermostat holds steady. Only
    // the few in which it warms up tell against that, so they have to count for much more.
    if -drop > max_free_warmth + @tolerance { return 20.0 }
    1.0 - closeness(drop, @tolerance)
  })
}

// Goes from 1 for no miss, through a half at the tolerance, toward 0.
fn closeness(miss: F64, tolerance: F64) -> F64 { 1.0 / (1.0 + (miss / tolerance).powi(2)) }

fn Problem.solve(self, stretches: [Stretch], outliers: Outliers) -> Unknowns {
  var unknowns = weighted_least_squares(stretches, _ => 1.0)
  for pass in 1..passes {
    tolerance = max(tightening.powi(pass), @tolerance)
    keeps_rises = outliers is :drops and pass < passes * 3 / 4
    unknowns = weighted_least_squares(stretches, stretch => {
      drop = stretch.drop(unknowns)
      share = closeness(drop, tolerance)
      if keeps_rises and drop < 0.0 { share.sqrt() } else { share * share }
    })
  }

  unknowns
}

// Solves the normal equations by Cramer's rule. The answer isn't finite if the stretches can't tell
// the heat loss from the strength.
fn weighted_least_squares(stretches: [Stretch], weight: fn(Stretch) -> F64) -> Unknowns {
  // The tiny term settles a first heat that has no effect, as when a gap follows the first sample.
  var x = Vec3.zero<F64>(), y = Vec3.zero<F64>(), z = vec3(0.0, 0.0, 1e-9), goal = Vec3.zero<F64>()
  for stretch in stretches {
    weighted = stretch.effects.scale(weight(stretch))
    x += weighted.scale(stretch.effects.x)
    y += weighted.scale(stretch.effects.y)
    z += weighted.scale(stretch.effects.z)
    goal += weighted.scale(stretch.change)
  }

  vec3(goal.dot(y.cross(z)), goal.dot(z.cross(x)), goal.dot(x.cross(y)))
    .scale(1.0 / x.dot(y.cross(z)))
}
