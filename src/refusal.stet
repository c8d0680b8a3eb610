// Why a call wasn't carried out. The client gets the case's name and its message.
pub table Refusal     | message: Str {
  bad_token           | "the first line has to hold a valid token"
  unknown_house       | "this house has sent no history, or it was forgotten"
  no_model            | "this house has no model yet, so ask for a fit"
  future_reading      | "a reading is dated over five minutes ahead of the server's clock"
  too_many_houses     | "the server has no room for another house"
  too_little_history  | "a fit needs four days of readings, apart from gaps and open windows"
  too_little_heating  | "a fit needs two hours of heating before the held-back days, and two more in them to replace a model"
  heating_unexplained | "the heater has weakened, or a window was open while it ran"
  too_steady          | "a fit needs the temperature and the heater to change, as with a setback"
  no_fit              | "no plausible house explains the readings"
  superseded          | "a fit on newer readings finished first"
  wake_passed         | "the wake time has passed"
  wake_too_far        | "the wake time is over a week away"
  short_forecast      | "the forecast has to come within three hours of both now and the wake time"
  busy                | "the server has too much to do, so try again later"
  not_saved           | "the server couldn't save this, and nothing has changed"
  maybe_saved         | "the server can't tell whether this was saved, and it's safe to send it again"
}
