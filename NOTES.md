# Notes

## Rules that must always hold
1. Every start that I'm given is on one of my thermostat's steps, and is never in the past or partway
   through a minute. A step is a minute, unless I give my thermostat's.
2. If I start when I'm told to, the model expects my home to be warm on time, and I don't heat for a
   whole step longer than that takes. For a calibrated start, that's the model with its calibrated
   strength, here and in rule 3. If my readings are up to date and the reply has no `heat_guessed`, a
   home that behaves as its saved model says is warm on time and not much over a step before, whether
   or not the heater was on when I asked. That holds for a calibrated start too, with two exceptions: a
   coarse sensor, and sparse readings.
3. If my home can't be warm on time from any step that's still to come, I'm told so, and by how much
   it will fall short.
4. My home's model is only replaced by one that really predicts the held-back days better, at
   whatever time of day those days begin, and no model is fitted on the days that judge it. It's
   never replaced by one that only looks better because the hours that it gets wrong were left out,
   where the old model explains those hours. A stretch is set aside only if both models take it for
   a window, so a draftier candidate can win on hours that only the old model takes for one.
5. Airing for up to three hours a day in all doesn't change what's learned about my home, at whatever
   hour I do it, with the heater on or off. That's promised for a home that follows the model's
   equations and has a reading at least every five minutes, and windows that add 0.1 to 0.6 to its
   heat loss. A home that really is drafty is learned as drafty. There are five exceptions: over
   twelve airings a day, a window that's open through most of a day's heating, a heat loss over 0.25
   on a thermostat, a window that's lost in a sensor's noise or its steps, and airing just as a
   thermostat warms the house up each day.
6. A question about when to start never waits for a fit or for the disk, unless it's sent behind a
   very large upload on the same connection. An upload is never refused for its sake. There's one
   more exception: a house may report as often as it likes, and one with several readings a minute
   may hold up starts as README.md describes. Its calibrated starts may be slower too.
7. Readings and models that the server has confirmed survive a crash.
8. If my home follows the model's equations and has a reading at least every five minutes, it's
   learned rightly and its error reads near zero, whenever the readings begin and end. There are three
   exceptions. Of a home and a twin that its readings can't tell apart, the quicker heater is taken.
   If my home's temperature or heater hardly changes, the fit is refused and doesn't guess. And in any
   home, a reading's `indoor` over 60 °C is faulty, even if it's true: it's never learned from or
   scored, and its value changes no answer. Rule 10 may also keep the model that my home already has.
9. All the heating that my gateway reports is counted, and only once, in fits, starts and nights
   alike, at whatever instant and in whatever order it reports.
10. My home's model is never replaced on the strength of days that hardly test its heater.
11. When I ask for a calibrated start and three nights count, one odd night never takes my factor
    outside the range of the others, apart from the factor's own limits.
12. Calibrating changes nothing that's saved, and no other answer.
13. I'm told whenever a gap or old readings leave my home's stored heat to a guess.

## Other rules
**Readings**
- A second's earliest reading is found by its time, rounded down to a millisecond. It then counts
  as dated at the start of its second, and the next kept reading's `heater` covers the rest.
- A gap ends at the first reading after it. The time before a house's first reading isn't a gap.
- At a house's first reading, and at the first after a gap, the heat that's reaching the room is taken
  to be that reading's `heater`, whatever follows in its minute.
- A reading that was saved without its millisecond is replaced by any for its second. One that was
  saved without its second counts as dated at the start of its minute.
- A minute's `heater` stays within the values of its own readings and of those in the minute that's
  held before it. Under a minute of heating may therefore be made up for in a later minute, and
  a start or a night that ends before then goes without it.
- A minute has the `indoor` of its latest sound reading, and is only faulty if it has none. But any
  faulty reading in a night's minutes, from its first to its last, rules that night out.

**Fits**
- A fit runs only when it's asked for. It's dropped if its connection breaks or the server stops, as
  are writes that haven't begun. A client that closes only its sending side still gets its replies.
- A gap is neither predicted nor counted as history.
- The time on both sides of a faulty reading isn't counted as history either, and nor is its heating.
  So the held-back days reach further back, and `minutes_set_aside` leaves it out. It isn't a gap.
- A fit works out the heat that was on its way at the oldest kept reading, and uses that if it fits
  clearly better than the reading's `heater`. The held-back days begin with the heat that the readings
  before them leave, which each model follows through its own lag.
- Apart from gaps, faults and open windows, a fit needs two days to train on, with two hours of full
  heating in them, and one of its two held-back days. So a history that only its windows make too
  short is refused.
- The refusals that keep a house's model come when a fit is judged, after its last `progress`. So one
  that can't be trained fails for that reason first. Heating during a gap doesn't count toward them.
- A fit fails with `too_steady`, in place of its last `progress`, unless both of these hold for what
  it trained on. The indoor temperature's standard deviation is 0.5 °C, or twice the training error
  plus 0.01. The heater departs from its average by 30 minutes at full power in all.
- A half hour looks like an open window if its unexplained drop is over 0.1 °C plus one step of the
  sensor, over a quarter of the house's usual loss and well above the noise. So does one that moves
  toward the outdoor temperature by over 0.04 °C, and by over three times any miss the other way.
- Such a half hour is set aside with the hour after it. So is an unexplained rise of over 5 °C, which
  is taken for a faulty sensor. If that would take over half of the time or three quarters of the
  heating, only the minutes of the drops and rises themselves are set aside.
- The first round sets nothing aside, so its `training_error` includes the windows.
- A house with no model has only its candidate to say which held-back stretches are windows.
- The sun and the people in a house aren't modeled. Their warmth shows up in the held-back error.
- A fit weighs all the kept days alike, so a changed house may keep its old model for a while.
- A tie keeps the old model. A fit fails with `superseded` if one on newer readings finished first.
  Readings are newer after any upload that adds or corrects one, whatever its date.
- A fit fails with `no_fit` unless it finds a heat loss of 0.002 to 2 an hour and a strength of 0.05
  to 100 °C an hour. The lag is the best one from 1 to 480 minutes.

**Start times**
- A step has passed if it's before the first whole minute that's over a second away, which leaves time
  for the answer to arrive. The call's `indoor` is taken to hold until that minute, so a prediction
  leaves out up to 61 seconds.
- A reading's age counts in whole minutes, so one from the current minute is never dated after now.
  So does the time since a gap. Faulty readings count like any others for both.
- With no reading from the last 90 minutes, the heater is taken to have been at the call's `heater` all
  along.
- The wake time is rounded down to its minute.
- A forecast's points may come in any order, and it's level beyond the first and the last.
- Temperatures in an answer are rounded to 0.01 °C, and a shortfall is at least that. Factors are
  rounded to 0.001.

**Calibrated starts**
- Each of the latest seven times that are whole days before the wake time's minute, and aren't after
  now, may give a night. So the latest is at least a day before the wake time.
- A night ends with the longest run in the six hours up to its time, and the later run wins a tie. A
  minute is part of a run if each of its readings has a `heater` of at least 0.95, or if the heating
  that's counted up to it comes to that. A gap doesn't break a run.
- A reading that's exactly six hours before such a time is outside its six hours. The first one inside
  them lasts all the minutes since the one before it, even across a gap. A house's first lasts none.
- A night begins at the last reading that's as long before its end as the wake time is from now, which
  is held to between one and twelve hours. The saved model is followed from there, with nothing set
  aside.
- A night doesn't count if it has no run or no beginning, if it has a gap or a faulty reading, or if
  the model's heat has added under 1 °C by its end. Nor does it if a gap ends at its beginning or under
  five lags before it. That's the saved lag, before any rounding.
- Between two readings, the outdoor temperature is taken to be their mean, as it is in a fit.
- The reply's `factor` is the start's, even where the limits on a strength hold the plan to less.

**Connections**
- Without `TOKENS`, anyone on this machine is let in.
- An `id` is written without a point. An idle connection stays open.
- When memory is short, a connection whose own waiting uploads take too much of the rest is reset.
