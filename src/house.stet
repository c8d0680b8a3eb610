// A house's last good model. Other modules can't write it, so `consider` is the only way to change
// it.
import server/store
import ./model { Model }
import ./readings { MinuteReading }
import ./refusal { Refusal }
import ./sampling { Sample }
import ./scoring
import ./units { Minute }
import ./windows

// `version` counts the models that the house has had. The other two fields come from the latest
// fit, whether this model was new in it or was kept.
pub data Rated { model: Model, version: Int, held_back_error: F64, judged_until: Minute }

// `serial` tells a house from an earlier one that had its name and was forgotten.
pub type House {
  pub readonly serial: Int,
  pub readonly current: Rated? = none,
  pub readonly revision: Int = 0,  // goes up whenever its readings change
  judged_revision: Int = 0,        // of the readings that the latest fit to finish had
}

pub House is store.Row

pub fn House.new(serial: Int) -> House { House { serial } }

pub fn House.note_changed_readings(edit self) {
  claim @revision > old @revision and identical(self, House { ..old self, revision: @revision })

  @revision += 1
}

// The errors of the candidate and of the model that it challenged, on the same samples.
pub data Verdict { is_adopted: Bool, error: F64, previous_error: F64? }

// The old model is scored here, and not when the fit began, since another fit may have replaced it
// in the meantime. `held_back` has to have something to predict, `earlier` is the readings before
// it, and `revision` is the house's as of when those were read.
pub fn House.consider(
  edit self,
  candidate: Model,
  earlier: [MinuteReading],
  held_back: [Sample],
  revision: Int,
) -> Verdict {
  // A candidate can't hide its misses in hours that the house's model explains.
  proved require if @current is some(rated) {
    windows.agrees_to_set_aside(rated.model, :after(earlier), held_back)
  }

  // A model is only challenged on days with two hours of full heating, and only if a quarter of
  // their heating counts toward the errors. Both allow for rounding.
  proved require if @current is not none { all_heating(held_back) >= 119.999 }
  proved require if @current is not none {
    sampling.heating_minutes(held_back) >= 0.25 * (all_heating(held_back) - 1e-6)
  }

  // **Adoption.** A candidate is adopted exactly when there's no model yet, or it has less error.
  claim if succeeds {
    result.is_adopted
      == (old @current is not some(rated) or beats(candidate, rated.model, earlier, held_back))
  }

  claim if succeeds and result.is_adopted {
    @current is some(rated) and identical(rated.model, candidate)
  }

  // However the call ends, a house never loses its model, or gets one that isn't better.
  claim if old @current is some(before) {
    @current is some(after)
      and (identical(after.model, before.model)
        or beats(after.model, before.model, earlier, held_back))
  }

  // A model is never judged on readings that are older than the last ones that it was judged on.
  claim if succeeds {
    @judged_revision == revision and (old @current is none or revision >= old @judged_revision)
  }

  judged_until = held_back.last()?.reading.minute else panic("no samples were held back")
  error = error_on(candidate, earlier, held_back)
  challenger = Rated { model: candidate, version: 1, held_back_error: error, judged_until }
  holder = @current else {
    @current = challenger
    @judged_revision = revision
    return Verdict { is_adopted: true, error, previous_error: none }
  }

  // A slow fit mustn't undo a newer one by winning on days that are out of date.
  if revision < @judged_revision or judged_until < holder.judged_until { fail Refusal.superseded }
  @judged_revision = revision

  previous_error = error_on(holder.model, earlier, held_back)
  is_adopted = error < previous_error
  @current = if is_adopted {
    Rated { ..challenger, version: holder.version + 1 }
  } else {
    Rated { ..holder, held_back_error: previous_error, judged_until }
  }

  Verdict { is_adopted, error, previous_error }
}

fn error_on(model: Model, earlier: [MinuteReading], held_back: [Sample]) -> F64 {
  scoring.error(model, :after(earlier), held_back)
    else panic("the held-back samples have nothing to predict")
}

// In minutes at full power, whether or not they're set aside.
spec fn all_heating(samples: [Sample]) -> F64 {
  readings = samples.map(sample => sample.reading)
  sampling.heating_minutes(readings.map(reading => Sample { reading }))
}

spec fn beats(
  challenger: Model,
  holder: Model,
  earlier: [MinuteReading],
  held_back: [Sample],
) -> Bool {
  scoring.error(challenger, :after(earlier), held_back) is some(new_error)
    and scoring.error(holder, :after(earlier), held_back) is some(old_error)
    and new_error < old_error
}
