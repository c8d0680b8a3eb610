// Fits a model to a house's history, holding the newest days back to judge it by.
import ./least_squares { Fit }
import ./model { Model }
import ./readings { MinuteReading }
import ./refusal { Refusal }
import ./robust_fit
import ./sampling { Sample, samples_of }
import ./scoring
import ./steadiness
import ./units { minutes_per_day, Power }
import ./windows

// These count only minutes that sound readings cover, so an outage doesn't leave a fit with
// nothing.
const held_back_minutes = 2 * minutes_per_day
const min_judged_minutes = minutes_per_day
const min_training_minutes = 2 * minutes_per_day

// Shares of full power can add up to a hair less than they should.
const rounding_minutes = 1e-6

// With less than this at full power, the heater's strength would be a guess, and so would which of
// two models has it right.
const min_heating_minutes = 120.0 - rounding_minutes

// This much of the held-back days' heating has to be left once the windows are set aside.
const min_share_of_heating = 0.25

// The first round has to find the house with its open windows still in. Each later round sets aside
// what the one before couldn't explain.
pub const rounds = 4

pub data Split { training: List<MinuteReading>, held_back: List<MinuteReading> }

pub fn split(readings: [MinuteReading]) -> Split {
  require every at in 1..readings.size { readings[at - 1].minute < readings[at].minute }

  // Each reading is either trained on or held back, and the newest are the ones held back.
  claim if succeeds { identical(result.training + result.held_back, readings) }

  // No minute that judges a model is as early as one that it's trained on.
  claim if succeeds {
    every trained in result.training {
      every judged in result.held_back { trained.minute < judged.minute }
    }
  }

  // The held-back readings span at least two days.
  claim if succeeds {
    result.held_back.first() is some(oldest)
      and result.held_back.last() is some(newest)
      and newest.minute - oldest.minute >= 2 * 24 * 60
  }

  samples = samples_of(readings)
  var covered = 0
  for at in reverse 0..samples.size {
    invariant at == 0 or covered <= readings[readings.size - 1].minute - readings[at - 1].minute

    if covered >= held_back_minutes {
      return Split { training: readings[..at], held_back: readings[at..] }
    }

    covered += sampling.usable_minutes_before(samples, at)
  }

  fail Refusal.too_little_history
}

// The outcome of one round of fitting.
pub data Round {
  number: Int,  // from 1
  model: Model,
  first_heat: Power,  // the heat that was on its way at the oldest reading
  training_error: F64,
  minutes_set_aside: Int,
  samples: List<Sample>,  // what it was fitted on
}

// `previous` is the round before, if there was one.
pub fn run_round(training: [MinuteReading], previous: Round?) -> Round {
  round = search_round(training, previous)

  // Until the last round, open windows may account for both the changes and the error.
  if round.number == rounds and steadiness.is_too_steady(round.samples, round.training_error) {
    fail Refusal.too_steady
  }

  round
}

fn search_round(training: [MinuteReading], previous: Round?) -> Round {
  var samples = samples_of(training)
  covered = sampling.usable_minutes(samples)
  if previous is some(known) {
    samples = windows.set_aside(known.model, :heat(known.first_heat), training)

    // Another thorough search of the same samples would only find the same model.
    if known.number > 1 and samples == known.samples {
      return Round { ..known, number: known.number + 1 }
    }
  }

  usable = sampling.usable_minutes(samples)
  if usable < min_training_minutes { fail Refusal.too_little_history }
  if sampling.heating_minutes(samples) < min_heating_minutes { fail Refusal.too_little_heating }

  found = if previous is some(known) {
    likely_lag = known.model.lag_minutes
    least_squares.best_fit(samples, min_gain(usable), is_thorough: true, likely_lag)
  } else {
    first_fit(training)
  }

  fit = found else fail Refusal.no_fit
  Round {
    number: (previous?.number else 0) + 1,
    model: fit.model,
    first_heat: fit.first_heat,
    training_error: scoring.error(fit.model, :heat(fit.first_heat), samples)
      else panic("there are usable minutes"),
    minutes_set_aside: covered - usable,
    samples,
  }
}

// Returns a model that's only good enough to find the windows by.
fn first_fit(training: [MinuteReading]) -> Fit? {
  samples = samples_of(training)

  // An early window passes for a cold heater, so here the first heat has to gain a lot.
  plain = least_squares.best_fit(samples, min_gain: 2.0, is_thorough: false)
  robust = robust_fit.better_than(plain, samples) else return plain

  // If what it leaves unexplained isn't windows, the later rounds have to fit that too.
  seen = windows.set_aside(robust.model, :heat(robust.first_heat), training)
  if plain is none or seen.any(sample => sample.is_set_aside) { robust } else { plain }
}

// The first heat is only fitted if that divides the squared error by this much, since it could also
// soak up noise. It has to gain as much as two predictions usually miss by.
fn min_gain(usable_minutes: Int) -> F64 {
  1.0 + 2.0 * F64(scoring.horizon_minutes) / F64(usable_minutes)
}

// Returns the held-back days, with what one model takes for open windows set aside.
fn Split.seen_by(self, model: Model) -> List<Sample> {
  windows.set_aside(model, :after(@training), @held_back)
}

// Returns the held-back samples that the candidate is judged on, along with `holder`, the house's
// model. A model takes the hours that it overrates for open windows, so neither decides alone.
pub fn judging_samples(candidate: Model, holder: Model?, days: Split) -> List<Sample> {
  // Every reading is there, and it's set aside exactly if each model would set it aside.
  claim if succeeds {
    identical(result.map(sample => sample.reading), days.held_back)
  }

  claim if succeeds {
    every at in 0..days.held_back.size {
      result[at].is_set_aside
        == (days.seen_by(candidate)[at].is_set_aside
          and (holder is not some(model) or days.seen_by(model)[at].is_set_aside))
    }
  }

  var samples = days.seen_by(candidate)
  if holder is some(model) {
    for at, sample in days.seen_by(model) {
      if not sample.is_set_aside { samples[at].is_set_aside = false }
    }

    heating = sampling.heating_minutes(samples_of(days.held_back))
    if not (heating >= min_heating_minutes) { fail Refusal.too_little_heating }

    // If both models overrate the heater, they agree that its hours are windows, and what's left
    // makes both look right.
    min_judged_heating = min_share_of_heating * (heating - rounding_minutes)
    if not (sampling.heating_minutes(samples) >= min_judged_heating) {
      fail Refusal.heating_unexplained
    }
  }

  if sampling.usable_minutes(samples) < min_judged_minutes { fail Refusal.too_little_history }
  samples
}
