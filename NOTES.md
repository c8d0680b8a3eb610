# Notes

## Rules that must always hold
1. Every start that I'm given is on one of my thermostat's steps, and is never in the past or partway
   through a minute. A step is a minute, unless I give my thermostat's.
2. If I start when I'm told to, the model expects my home to be warm on time, and I don't heat for a
   whole step longer than that takes. For a calibrated start, that's the model with its calibrated
   strength, here and in rule 3. If my readings are up to date and the reply has no `heat_guessed`, a
   home that behaves as its saved model says is warm on time and not much over a step before, whether
   or not the heater was on when I asked. That holds for a calibrated start too, with two exceptions: a
   coarse sensor, and sparse readings.
3. If my home can't be warm on time from any step that's still to come, I'm told so, and by how much
   it will fall short.
4. My home's model is only replaced by one that really predicts the held-back days better, at
   whatever time of day those days begin, and no model is fitted on the days that judge it. It's
   never replaced by one that only looks better because the hours that it gets wrong were left out,
   where the old model explains those hours. A stretch is set aside only if both models take it for
   a window, so a draftier candidate can win on hours that only the old model takes for one.
5. Airing for up to three hours a day in all doesn't change what's learned about my home, at whatever
   hour I do it, with the heater on or off. That's promised for a home that follows the model's
   equations and has a reading at least every five minutes, and windows that add 0.1 to 0.6 to its
   heat loss. A home that really is drafty is learned as drafty. There are five exceptions: over
   twelve airings a day, a window that's open through most of a day's heating, a heat loss over 0.25
   on a thermostat, a window that's lost in a sensor's noise or its steps, and airing just as a
   thermostat warms the house up each day.
6. A question about when to start never waits for a fit or for the disk, unless it's sent behind a
   very large upload on the same connection. An upload is never refused for its sake. There's one
   more exception: a house may report as often as it likes, and one with several readings a minute
   may hold up starts as README.md describes. Its calibrated starts may be slower too.
7. Readings and models that the server has confirmed survive a crash.
8. If my home follows the model's equations and has a reading at least every five minutes, it's
   learned rightly and its error reads near zero, whenever the readings begin and end. There are three
   exceptions. Of a home and a twin that its readings can't tell apart, the quicker heater is taken.
   If my home's temperature or heater hardly changes, the fit is refused and doesn't guess. And in any
   home, a reading's `indoor` over 60 °C is faulty, even if it's true: it's never learned from or
   scored, and its value changes no answer. Rule 10 may also keep the model that my home already has.
9. All the heating that my gateway reports is counted, and only once, in fits, starts and nights
   alike, at whatever instant and in whatever order it reports.
10. My home's model is never replaced on the strength of days that hardly test its heater.
11. When I ask for a calibrated start and three nights count, one odd night never takes my factor
    outside the range of the others, apart from the factor's own limits.
12. Calibrating changes nothing that's saved, and no other answer.
13. I'm told whenever a gap or old readings leave my home's stored heat to a guess.

## Other rules
**Readings**
- Only a second's earliest reading is kept, by its time rounded down to a millisecond. It then counts
  as dated at the start of its second, and the next kept reading's `heater` covers the rest.
- A reading that was saved without its millisecond is replaced by any for its second. One that was
  saved without its second counts as dated at the start of its minute.
- A minute's `heater` stays within the values of its own readings and of those in the minute that's
  held before it. Under a minute of heating may therefore be made up for in a later minute, and
  a start or a night that ends before then goes without it.
- A minute has the `indoor` of its latest sound reading, and is only faulty if it has none. But any
  faulty reading in a night's minutes, from its first to its last, rules that night out.
- Temperatures run from -100 to 100 °C. One bad reading refuses its whole request, and so does one
  that's dated over five minutes ahead of the server's clock.
- A house keeps its newest 60 UTC days that have readings, and older ones are dropped.

**Fits**
- A fit runs only when it's asked for. It's dropped if its connection breaks or the server stops, as
  are writes that haven't begun. A client that closes only its sending side still gets its replies.
- Readings over 90 minutes apart are a gap, which is neither predicted nor counted as history.
- The time on both sides of a faulty reading isn't counted as history either, and nor is its heating.
  So the held-back days reach further back, and `minutes_set_aside` leaves it out. It isn't a gap.
- At the first reading after a gap, the heat that's reaching the room is taken to be that reading's
  `heater`, whatever follows in its minute. At the oldest kept reading it's the same, unless another
  heat fits clearly better.
- Apart from gaps, faults and open windows, a fit needs two days to train on, with two hours of full
  heating in them, and one of its two held-back days. So a history that only its windows make too
  short is refused.
- The refusals that keep a house's model come when a fit is judged, after its last `progress`. So one
  that can't be trained fails for that reason first. Heating during a gap doesn't count toward them.
- A fit fails with `too_steady`, in place of its last `progress`, unless both of these hold for what
  it trained on. The indoor temperature's standard deviation is 0.5 °C, or twice the training error
  plus 0.01. The heater departs from its average by 30 minutes at full power in all.
- A half hour looks like an open window if its unexplained drop is over 0.1 °C plus one step of the
  sensor, over a quarter of the house's usual loss and well above the noise. So does one that moves
  toward the outdoor temperature by over 0.04 °C, and by over three times any miss the other way.
- Such a half hour is set aside with the hour after it. So is an unexplained rise of over 5 °C, which
  is taken for a faulty sensor. If that would take over half of the time or three quarters of the
  heating, only the minutes of the drops and rises themselves are set aside.
- The first round sets nothing aside, so its `training_error` includes the windows.
- A first model has nothing to beat, so it's adopted whenever the history is enough to fit and
  score it.
- The sun and the people in a house aren't modeled. Their warmth shows up in the held-back error.
- A fit weighs all the kept days alike, so a changed house may keep its old model for a while.
- A tie keeps the old model. A fit fails with `superseded` if one on newer readings finished first.
  Readings are newer after any upload that adds or corrects one, whatever its date.
- A fit fails with `no_fit` unless it finds a heat loss of 0.002 to 2 an hour and a strength of 0.05
  to 100 °C an hour. The lag is the best one from 1 to 480 minutes.

**Start times**
- The heater is taken to be off until the start, so a thermostat that holds a night minimum will be
  warm a little early.
- The server's clock says what's past. The earliest start is the first whole minute that's over a
  second away, which leaves time for the answer to arrive. A step before that minute has passed.
- Like an `id`, `step_minutes` is written without a point, so `15.0` is a `bad_request`.
- The call's `indoor` is taken to hold until that minute, so a prediction leaves out up to 61 seconds.
- A reading's age counts in whole minutes, so one from the current minute is never dated after now.
  So does the time since a gap. Faulty readings count like any others for both.
- At a house's first reading, and at the first after a gap, the heat that's reaching the room is taken
  to be that reading's `heater`.
- The wake time has to be in the next seven days, and is rounded down to its minute.
- A forecast's first and last points stand for up to three hours beyond themselves. One that doesn't
  then cover now and the wake time is refused.
- Temperatures in an answer are rounded to 0.01 °C, and a shortfall is at least that.

**Calibrated starts**
- The nights' times count back from the wake time's minute, so the latest is at least a day before it.
- A minute is part of a run if each of its readings has a `heater` of at least 0.95, or if the heating
  that's counted up to it comes to that.
- A reading that's exactly six hours before such a time is outside its six hours. The first one inside
  them lasts all the minutes since the one before it, even across a gap. A house's first lasts none.
- A gap doesn't break a run. It rules a night out if it's between its beginning and its end, or if
  it ends at the beginning or under five lags before it. That's the saved lag, before any rounding.
- A gap ends at the first reading after it. The time before a house's first reading isn't a gap.
- Between two readings, the outdoor temperature is taken to be their mean, as it is in a fit.
- The reply's `factor` is the start's, even where the limits on a strength hold the plan to less.

**Connections and quotas**
- Everyone who's let in may use every house. Without `TOKENS`, that's anyone on this machine.
- An unknown field or a `NaN` is a `bad_request`. A line with no `id` (even a blank one), a line over
  1 MiB or a bad token closes the connection, and drops its waiting calls. An idle one stays open.
- There's room for 100,000 houses, with names of 1 to 128 bytes, as far as memory allows. All kept
  readings are in memory, at about 40 bytes each, even those that share a minute.
- Once three quarters of the memory is in use, uploads get `not_saved`, and a fit that needs too much
  gets `busy`. A connection whose own waiting uploads take too much of the rest is reset.
- A connection may have 100,000 fits waiting, and more get `busy`.
