# When to Start Heating

A TCP server that learns how each house warms and cools, and says when to start heating so that it's
warm as people wake. It fits heat loss, heater strength and lag from a gateway's readings, sets aside
what looks like open windows, and answers from its last good model while better fits run.

    stet build
    tmp/main --listen 127.0.0.1:9000     # saves to ./data, or to --data DIR
    python3 demo/gateway.py 9000         # in another terminal: a week of one house, a fit, two questions

To listen where other machines can connect, set `TOKENS=name:token,…`, with long random tokens. A
client's first line then has to be `{"token":"…"}`, and it gets `{"reply":"signed_in"}`. There's no
TLS, so use a private network or a tunnel.

**Keep a backup of the data folder.** A data file that's been cut short passes for a write that a crash
tore, so the server starts without the houses that were lost, and only its log says so.

## The protocol
Each request and reply is a JSON object on one line, ended by a newline. A request has an integer
`id`, a `call` and a `house`, and its replies repeat the `id`. Temperatures are in °C, and times are
in RFC 3339.

| `call` | Other fields | `reply` |
|-|-|-|
| `history` | `readings`, each with `at`, `indoor`, `outdoor` and `heater` | `saved`, with `readings_held` |
| `fit` | | `progress` after each of four rounds, and then `fitted` |
| `start` | `indoor` now, `target`, `wake`, a `forecast` of `at` and `outdoor`, and optionally `heater` now (0), `calibrate` (false) and `step_minutes` (1) | `start` |
| `model` | | `model` |
| `forget` | | `forgotten`, once the house's readings and model are removed |

`heater` runs from 0 (off) to 1 (full power). In a reading, it's the average since the one before.

Readings may come in any order, and may be sent again: one replaces another that's for the same
millisecond. Heating counts to the second, so a gateway may report on a timer and at each switch. Of a
second's readings, the earliest counts. A minute with several readings has the temperatures of the
latest, and `readings_held` counts it once.

**A gateway that only gives whole seconds mustn't send two readings in one.** The second to arrive is
taken for a correction, which can miscount all the heating since the reading before. Give milliseconds,
or send only the earlier one.

**A reading whose `indoor` is over 60 °C is faulty,** however long that lasts. It's still saved, and its
heating is still on its way, but its temperature is never learned from or scored. A `start` call's own
`indoor` is taken as it is, so **don't ask with a faulty sensor's value**, or you'll be `warm_enough`.

Send as many requests as you like without waiting, and keep reading as you do. `start` and `model`
are answered at once, ahead of earlier calls that are still going. `history` and `forget` are saved
in order, and a `fit` sees everything that was sent before it. There's one exception: while about
500,000 of a connection's readings are waiting for the disk, it isn't read, so a `start` that's sent
behind them waits too. Each request counts as ten more readings, so about 45,000 uploads of one
reading do the same. An upload is never refused for that, so give a very large one its own
connection.

    {"id":1,"call":"history","house":"elm","readings":[{"at":"2027-01-08T06:00:00Z","indoor":16.5,"outdoor":2,"heater":0}]}
    {"reply":"saved","id":1,"readings_held":1}

**A house may report as often as it likes, but a reading every second is costly.** Such a house takes
200 MB, and an upload rewrites each day that it touches. That takes about 50 ms for one such day, and
for all 60 it can hold up every other call for a third of a second.

**A fit** needs a little over four days of readings. It holds the newest two days back, and scores
both the new model and the old one on them. An error is the root mean square miss in °C, over
predictions of up to four hours.
- `progress` has `round`, `rounds`, `training_error` and `minutes_set_aside`.
- `fitted` has `adopted`, the new model's `held_back_error`, the old one's
  `previous_held_back_error` if there was one, and the `model` that answers from now on.
- A model has a `version`, `heat_loss` (the share of the difference from outdoors that's lost in an
  hour), `heater_strength` (°C an hour), `lag_minutes` and its latest `held_back_error`.

**A house has to warm and cool to be learned.** One that's held at one temperature doesn't show how
fast it warms, and a heater that never stops doesn't show its lag. Such a fit is refused, with
`too_steady` or `no_fit`, and any old model stays. The remedy is a few nights with the thermostat
turned down by some degrees, and then two more days, since the newest two are held back.

The readings may begin and end at any time. A fit works out how much heat was on its way at the
oldest one, and the held-back days begin with the heat that the readings before them leave, which
each model follows through its own lag. But nobody knows what the heater did during a gap of over 90
minutes, so **a gap that ends just as the heater switches can sway a fit, and can make its error
read too high.** A floor-heated house that was silent for ten hours every day woke 0.5 °C cold.

A stretch of the held-back days is set aside only if both models take it for an open window, and both
errors are over all that's left. A first model decides that alone. So **a draftier candidate can win
on hours that only the old model takes for a window.**

**A model is only replaced on days that test its heater.** If the house has a model when the fit is
judged, the fit fails for the first of these that applies. The model, its version and its error then
stay as they were.

| `code` | The held-back days | The remedy |
|-|-|-|
| `too_little_heating` | have under two hours of heating at full power in all | Fit again when the house is being heated |
| `heating_unexplained` | have over three quarters of their heating set aside | See below |
| `too_little_history` | have under a day left that isn't set aside | Fit again after two days with less airing |

Readings can't always tell weak heating from a window, so `heating_unexplained` may mean either. If a
window was open while the heater ran, fit again after two days with it shut. If the heater has
weakened, have it mended, or `forget` the house and send only the readings since it changed, once
there are over four days of them. Meanwhile, **ask for starts with `calibrate`**, which follows a
weaker heater with no new fit. **A smaller change, or a first fit, can still get an error that's too
low,** since the hours in which both models overrate the heater may still be set aside.

**A start** has the `model` that it used, the temperature that's `expected` at the wake time, and an
`outcome`:

| `outcome` | What to do |
|-|-|
| `on_time` | Heat at full power from `start`, the latest step that reaches the target |
| `too_late` | Heat from `start`, the first step that's still to come, and expect to be `shortfall` °C under the target |
| `warm_enough` | Nothing, so there's no `start` |

**A step** is a minute, unless the call has `step_minutes`, for a thermostat that can only be
scheduled on the quarter hour, say. That's a whole number from 1 to 60 that divides 60. The steps are
the multiples of it past the hour **in UTC**, whatever offset `wake` is written with, so at +05:30 a
step of 60 falls on the half hour. The wake time needn't be on one. The start is rounded down, as from
05:59 to 05:45 with 15, and `expected` is for full heating from there, so it may be over the target.

**Ask before the step that you need has passed,** since a start is never in the past. Asked at 05:50,
that house is `too_late`, with a start of 06:00 and the shortfall from then. That's so even if its
heater came on at 05:45, since the heater is taken to be off until the start. If no step is left before
the wake time, the start is still the next one, and `expected` is the temperature with no heating.

**Keep a start once it has come, and ask a minute or two before a step.** A gateway that asks on each
step, and takes the new answer before it switches, never heats, since that answer's start is always a
later step. One that asked again after its heater had come on, and obeyed, woke 0.5 °C colder for it.

Any two points of a forecast are joined by a straight line, however far apart they are, so one with a
long hole gets no warning, even if it has nothing about tonight.

A start counts the heat that's already on its way, which follows from the `heater` values of the
house's saved readings, through the model's lag. From the newest reading until now, the heater is
taken to have been at the call's `heater`. Readings that are dated after now, or aren't saved yet,
don't count. If the newest one that counts is over 90 minutes old, or there's none, the heater is
taken to have been at the call's `heater` all along, which can put a slow heater's start hours out.
**So send a house's latest readings, and wait for `saved`, before you ask.** They don't need a fit.

**A reply with `"heat_guessed":true` may not have the home warm on time,** since the heat that's on its
way is a guess. A floor-heated home woke 1 °C cold just after a gap, and one with old readings 3.3 °C.
Whatever its outcome, its step and `calibrate`, a reply has that field exactly if one of these holds:
- No reading counts, or the newest that does is over 90 minutes old.
- A gap of over 90 minutes ended now, or under five of the saved model's lags ago. The time before a
  house's first reading isn't a gap.

**Send the missing readings, or ask again later,** once there are fresh ones and those lags have passed.
If the `heater` of the reading after a gap was an average over the gap, send that one again too.

**Any call** may end with an `error` reply, which has a `code` and a `message`. The code is
`bad_request` or one of those in [src/refusal.stet](src/refusal.stet). If the connection ends before
a reply, it's safe to send the request again. NOTES.md has the limits and the smaller rules.

## Calibrating a start
A house that doesn't quite follow its model misses in the same way every morning. With
`"calibrate":true`, a start is planned with the heater strength that recent nights show. Nothing is
saved, and `model` is still the saved one. This house's heater was halved three mornings ago, and
without `calibrate` it would start at 05:00 and wake at 16.9 °C. Each message is really one line.

    {"id":5,"call":"start","house":"elm","indoor":16.61,"target":20,"wake":"2027-03-19T07:00:00Z",
     "forecast":[{"at":"2027-03-18T22:00:00Z","outdoor":9},{"at":"2027-03-19T07:00:00Z","outdoor":9}],
     "calibrate":true}

    {"reply":"start","id":5,"outcome":"on_time","start":"2027-03-19T03:16:00.000Z","expected":20,
     "model":{"version":1,"heat_loss":0.05002,"heater_strength":4.001,"lag_minutes":25,"held_back_error":0.003},
     "calibration":{"factor":0.501,"nights":[
      {"ended":"2027-03-18T07:00:00.000Z","predicted":20.3,"measured":17.23,"factor":0.501},
      {"ended":"2027-03-17T07:00:00.000Z","predicted":21.29,"measured":18.22,"factor":0.5},
      {"ended":"2027-03-16T07:00:00.000Z","predicted":24.6,"measured":21.52,"factor":0.5},
      {"ended":"2027-03-15T07:00:00.000Z","predicted":24.6,"measured":24.6,"factor":1.001},
      {"ended":"2027-03-14T07:00:00.000Z","predicted":24.6,"measured":24.6,"factor":1.001}]}}

Each of the latest seven times that are whole days before the wake time, and aren't after now, may
give a night:
- It `ended` with the longest run of readings with a `heater` of at least 0.95, in the six hours up
  to that time. The later run wins a tie.
- It begins at the last reading that's as long before that as the wake time is from now, which is
  held to between one and twelve hours.
- The saved model is followed from there, with nothing set aside, to give `predicted`. The night's
  `factor` is the multiple of its strength that would have given what was `measured`.
- It doesn't count if it has no such run or beginning, if it has a gap or a faulty reading, or if the
  model's heat has added under 1 °C by its end. Nor does it if a gap ends at its beginning or under
  five of the model's lags before it, since the heat that was then on its way is a guess.

`nights` has the newest five that count, newest first. The start's `factor` is the median of theirs,
held to between 0.4 and 2.5, or 1 if there are under three. The plan uses the model's strength times
that, held to the strengths that a fit may find. Factors are rounded to 0.001, and temperatures to
0.01 °C. A factor that keeps falling may be a failing heater. With `step_minutes`, it's the calibrated
start that's rounded, and the factor and the nights are the same.

**Calibrating has its limits.**
- A change takes up to three mornings to count.
- A window that's open on most nights counts as a weaker heater, which woke a house 2 °C warm on a
  night with it shut.
- Lost readings can sway the factor, if they're too few to be a gap and the next one's `heater` doesn't
  cover their time. Losing 90 minutes each evening woke a floor-heated house 0.9 °C cold.
- A night minimum still makes a start early.
- A house whose gateway is silent every day may have no nights that count, and so a factor of 1. That's
  likeliest with a slow heater, since five lags of 150 minutes are over twelve hours.
- A coarse sensor or sparse readings can sway the factor, even in a house that follows its model.
  They're rule 2's exceptions. Nine simulated houses in ten were within 0.04 °C of their plain
  start's result with a sensor that reports tenths, or with a reading every hour. With half degrees
  that was 0.2 °C, and the worst was 1.6 °C warm.
- It's slower for a house with several readings a minute. With one every second it takes about 25 ms,
  and other calls wait for it.

## Where a fit can go wrong
These figures are from simulated weeks of readings.

**Airing is only promised to do no harm for up to three hours a day in all, with windows that add 0.1
to 0.6 to the heat loss, and a reading at least every five minutes** (rule 5 in NOTES.md). Windows are
found by how they differ from the model that explains most of the history, so longer or fainter airing
can pass for the house itself. Up to half an hour of fainter airing has left an ordinary house's heat
loss and heater strength within 10%.

Within that limit, 3,500 drawn houses that are heated twice a day and aired up to twelve times had
their heat loss and strength within 5%, or 10% for a slab. These can still go wrong, and are
rule 5's exceptions:
- Over twelve airings a day. Eighteen a day seldom got a house wrong, but of those with 13 to 36,
  about half were.
- A window that's ajar through most of a day's only heating, which looks like a weaker heater. That
  got about one in forty of the houses that are aired around that time.
- A house with a heat loss over 0.25, whose thermostat switches between readings. About one in a
  thirty was over 25% out or refused, and about half had an error over 0.03 °C.
- A window that's lost in a sensor's noise or its steps, as a slight one is with half degrees.
- A house on a thermostat that's aired just as it warms up each day, which can hide its lag.

A large `held_back_error` is a reason to doubt a model, but a first one is adopted whatever its error.

**A house that already has a wrong model may keep it.** If that model doesn't see the windows, they
stay in the held-back days, and count against the right one. The remedy is to `forget` the house, and
send its readings again.

**A house that only just changes enough may still be learned badly.** With a sensor that reports
tenths, some that a thermostat held nearly steady came out with heat loss and strength 50% too high.

**Fits in mild, sunny weather can still make a model worse for winter.** Two hours of heating in the
held-back days are enough for a fit to be judged, and a model that takes the sun for a snugger house
may then win. It's safest not to ask for fits outside the heating season.

**A sensor that's stuck at any other value, indoors or out, can still sway a fit or a factor.** Only an
`indoor` over 60 °C is known to be faulty. One that repeated its last value for six days cost a house
its right model, and so did an `outdoor` that was stuck at 0. Both woke 0.9 °C cold. With `indoor` stuck
at 0, `calibrate` woke a house 3.8 °C warm. The remedy is to `forget` the house, send its readings again
without the stuck ones, and fit it. Sending those with an `indoor` over 60 works too, and keeps their
heating.

**Heavy walls aren't modeled.** If they soak up and give back much of the heat, a large part of the
history may be taken for open windows. Three such houses woke 2 to 2.9 °C warm, or with `calibrate`,
0.2 to 0.6 °C cold.

**A house may be taken for its twin.** Swap its lag with its cooling time, which is 60 / heat loss
minutes, and the two give the same readings at a steady outdoor temperature. A fit takes the one with
the quicker heater, as nearly every real house has, unless changing weather makes the other's error
clearly lower. Only a house that loses over 0.125 an hour, with a lag over 30 minutes, has a twin.

**Sparse readings blur when the heater switched,** so rule 8 is only promised with one at least every
five minutes. With a thermostat that switches between readings, a house that follows its model has
had an error of 0.12 °C with one every half hour, and 0.4 °C with one every 90 minutes. From an hour
apart, a few houses were also learned wrongly.

**Half-hourly readings can hide airing, or be mistaken for it.** Two hours of daily airing got one such
house's strength of 8 learned as 4.8, and it woke 4 °C warm. That can also replace a right model. Another
that was never aired had so much set aside that its fit was refused with `too_little_history`.

## What's proved
The rules' numbers are those in NOTES.md. The proofs take the store's and the listener's word for
what they do, and nothing is proved about reading or writing JSON. **The proofs are about what the
model predicts, and none says that a home really will be warm.** Learning the right model, and counting
the heating in its readings, are only tested. The sections above have cases where a start is wrong.

**Start times (rules 1 to 3, and 13)**
- A `start` call is planned from its own values, the clock's time and its house's saved model, and
  its answer is that plan's. With `calibrate`, the plan has the calibrated model instead, and that's
  the model in the rest of this list.
- A start time is a whole minute, is on one of the call's steps, and isn't in the past by the server's
  clock. An `on_time` start is before the wake time, but a `too_late` one may not be.
- By the model's prediction, an `on_time` start reaches the target, and the next step doesn't. That no
  later step does is only tested, and so is that it's the start for a step of 1, rounded down.
- A `too_late` start is the first step that's still to come, and it's predicted to fall short. The
  answer is `warm_enough` exactly if the target is predicted to be met with the heater off.
- The prediction has the heater off until the start, even if it's on now, and then at full power. It
  begins from the call's `indoor`, at the first whole minute that's over a second away.
- It follows the model's equations a minute at a time, and is never NaN or infinite. The weather is on
  straight lines between the forecast's points, in whatever order they came, and level beyond them.
- With no reading from the last 90 minutes, the heat that's already on its way is taken from the
  call's `heater` alone. Working it out from readings is only tested, and so is looking up a house's
  model and readings.
- An answer has `heat_guessed` exactly if the readings that it was planned from have none from the last
  90 minutes, or have a gap that ended under five of the saved model's lags ago (rule 13). That they're
  in order and reach back far enough to show every such gap is only tested, and so is the minute in
  which exactly five lags have passed.
- An answer has a shortfall above zero exactly when it's `too_late`. The shortfall is within 0.01 °C of
  the predicted one, and `expected` is within 0.015 °C of the prediction.
- For a house that has a model, a plan is refused only if the wake time isn't in the next week, or the
  forecast doesn't come within three hours of both ends of the night.

**Calibrated starts (rules 11 and 12)**
- A start is calibrated exactly if its call asks for that. Only the model's strength differs, which
  is the saved one times the factor, held to between 0.05 and 100.
- The first five of the nights that were found are used, and with under three the factor is 1.
  Otherwise it's a median of their factors, held to between 0.4 and 2.5. Apart from those limits and
  rounding, no one night takes it outside the range of the others.
- Finding the nights, their order and their own factors are only tested, so nothing proves that
  calibrating helps. That four nights give the mean of the middle two is only tested too, as is what
  the reply's `calibration` holds.
- The code that answers a start can only read the clock and what's saved, so it changes nothing.

**Adopting a model (rules 4 and 10)**
- A fit splits its house's readings once, after they've been merged into minutes. The held-back ones
  span at least two days, and are all later than the rest. That rests on the readings' being in order,
  which is checked on every fit.
- Its rounds are given only the older readings, and the model that's considered comes from one of
  them. No other code offers a house a model, and no upload changes one.
- Unless the fit is refused, that model is adopted exactly if the house has none, or it has a lower
  error than the old one. Otherwise the old one stays. Both are scored on the same held-back readings,
  and are given the same older ones for the heat that's on its way. How an error is scored is only
  tested.
- A held-back reading is left out of the scores exactly if both models would set it aside. The old
  model is the one that the house has at that moment, even if another fit has just replaced it. What
  one model takes for a window is only tested.
- A house's model is only challenged if the held-back days have two hours of heating at full power,
  and a quarter of their heating isn't set aside (rule 10). Adding up the heating is only tested, and
  so is which refusal a fit gets.
- A fit is refused if one on newer readings has already been judged. Keeping track of which readings
  are newer is only tested.
- None of that says that a fit ever succeeds, that it's the named house that gets the model, or that
  the `fitted` reply reports what happened. Those are only tested.

**Waiting, saving and signing in (rules 6 and 7)**
- The code that answers `start` and `model` never runs a fit or a write, and uses nothing that waits.
  That other calls don't hold it up is only tested.
- A request is taken only when its connection's queue has room, and an upload that's taken is always
  queued. How much room there is, and that the queue is worked off, are only tested.
- A call ends in `saved` or `fitted` only after the store has reported that its change is on disk.
  That the change holds the readings that were sent, and then survives a crash, is only tested.
- If there are tokens, no request is read until the library's check of the client's token has passed.
  Reading `TOKENS`, and refusing to listen to other machines without it, are only tested.

## What's only tested
- That a simulated home that follows its model is warm on time and not long before, in changing
  weather or whatever its heater has been doing, and after a gap once there's no `heat_guessed`. With
  `calibrate` (rule 2), that's tested with a reading every minute or every five, to 0.01 °C, with no
  gaps or one of two hours on each earlier day.
- That the nights are those that a plain search of the whole history finds, with any gaps.
- That a `step_minutes` which doesn't divide an hour is refused, and that a step changes no calibration.
- Rule 9: that the heating which fits, starts and nights count stays within a minute of what was
  reported, apart from gaps, however the readings are spaced, ordered, split or repeated. Of the readings
  in one second, that's only what the earliest reports.
- Rule 8: that faulty readings' values change no reply, wherever they fall. Also that a house with up
  to two days of them is still learned, and loses just the nights that include one.
- That each model's error is its real one, wherever the held-back days begin.
- Rules 5 and 8, within the limits above: that fits recover a house wherever its readings begin and
  end, find its open windows at any hour (test/airing.py), and don't take a drafty or a sunny house
  for an aired one. They refuse one in which too little changes. All of that is on simulated houses,
  and none on real ones.
- That a very large upload is held up, never refused and saved whole, and that only a `start` that's
  behind it on the same connection waits.
- Races. The gate runs each of three through the whole server 200 times, in drawn orders, and tries
  every order in which three fits can finish.
- The protocol, that each reply reaches its own request, and that confirmed readings and models
  survive crashes, power failures and full disks.
- That a fit which runs out of memory leaves its connection working (test/memory.py).
- Speed. On four cores, a fit of the largest history takes about a second, and a question about a
  week ahead is answered in about 2 ms while fits are running, even for a house with a reading every
  minute and nearly the longest lag (test/load.py). Calibrating adds about 1 ms. With one every
  second, a plain start takes about 10 ms (test/every_second.py).
