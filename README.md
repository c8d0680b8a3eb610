# When to Start Heating

This TCP server tells a thermostat when to start heating, so that a home is warm just as people
wake. A gateway sends it each house's temperatures and heater activity. The server learns how fast
that house warms and cools, sets aside what looks like open windows, and answers at once from its
last good model while better fits run.

## From readings to a start time
Build the server and start it. It saves to `./data`, or to the folder that you give as `--data`.

    stet build
    tmp/main --listen 127.0.0.1:9000

In another terminal, run the demo gateway. It sends a week of readings for a simulated house named
`elm`, asks for a fit, and then asks how to get from 18 °C to 20 °C in eight hours, and in one.

    python3 demo/gateway.py 9000

This is what it printed at 13:21 UTC, with two of the models left out. Your times will follow your
clock.

    {"reply":"saved","id":1,"readings_held":2016}
    {"reply":"progress","id":2,"round":1,"rounds":4,"training_error":0.9747,"minutes_set_aside":0}
    {"reply":"progress","id":2,"round":2,"rounds":4,"training_error":0.0678,"minutes_set_aside":750}
    {"reply":"progress","id":2,"round":3,"rounds":4,"training_error":0.0678,"minutes_set_aside":750}
    {"reply":"progress","id":2,"round":4,"rounds":4,"training_error":0.0678,"minutes_set_aside":750}
    {"reply":"fitted","id":2,"adopted":true,"held_back_error":0.0822,"model":{"version":1,"heat_loss":0.0499,"heater_strength":2.001,"lag_minutes":25.3,"held_back_error":0.0822}}
    {"reply":"start","id":3,"outcome":"on_time","start":"2027-01-09T16:56:00.000Z","expected":20.01,"model":…}
    {"reply":"start","id":4,"outcome":"too_late","start":"2027-01-09T13:22:00.000Z","expected":18.45,"shortfall":1.55,"model":…}

1. The readings are `saved` on disk.
2. The fit reports its `progress`, and sets aside 750 minutes around the house's daily airing. Its
   model is `adopted`, and misses by about 0.08 °C on the two newest days, which it wasn't trained
   on.
3. With eight hours to go, the house will be warm `on_time` if it's heated at full power from 16:56.
4. With one hour to go, it's `too_late`. Heating from the next minute leaves it 1.55 °C short.

Now ask about `elm` yourself. This prints an `on_time` start that's about three and a half hours
away.

```sh
python3 - <<'END'
import datetime, json, socket

now = datetime.datetime.now(datetime.timezone.utc)
wake = now + datetime.timedelta(hours=8)
call = {
    "id": 5, "call": "start", "house": "elm", "indoor": 18, "target": 20, "wake": wake.isoformat(),
    "forecast": [{"at": now.isoformat(), "outdoor": 2}, {"at": wake.isoformat(), "outdoor": 2}],
}
with socket.create_connection(("127.0.0.1", 9000)) as server:
    server.sendall(json.dumps(call).encode() + b"\n")
    print(server.makefile().readline())
END
```

## The protocol
Each request and reply is a JSON object on one line, ended by a newline. A request has an integer
`id`, a `call` and a `house`, and its replies repeat the `id`. Temperatures are in °C, and times are
in RFC 3339.

| `call` | Other fields | `reply` |
|-|-|-|
| `history` | `readings`, each with `at`, `indoor`, `outdoor` and `heater` | `saved`, with `readings_held` |
| `fit` | | `progress` after each of four rounds, and then `fitted` |
| `start` | `indoor` now, `target`, `wake`, a `forecast` of `at` and `outdoor`, and optionally `heater` now (0), `step_minutes` (1) and `calibrate` (false) | `start` |
| `model` | | `model` |
| `forget` | | `forgotten`, once the house's readings and model are removed |

Send as many requests as you like without waiting, and keep reading as you do. `start` and `model`
are answered at once, ahead of earlier calls that are still going. `history` and `forget` are saved
in order, and a `fit` sees everything that was sent before it.

Any call may end with an `error` reply, which has a `code` and a `message`. The code is
`bad_request` or one of those in [src/refusal.stet](src/refusal.stet). If the connection ends before
a reply, it's safe to send the request again.

To listen where other machines can connect, set `TOKENS=name:token,…` in the server's environment,
with long random tokens. A client's first line then has to be `{"token":"…"}`, and it gets
`{"reply":"signed_in"}`.

### Readings

    {"id":1,"call":"history","house":"oak","readings":[{"at":"2027-01-08T06:00:00Z","indoor":16.5,"outdoor":2,"heater":0}]}

`heater` runs from 0 (off) to 1 (full power), and in a reading it's the average since the one
before. Heating counts to the second, so a gateway may report on a timer and at each switch.
Readings may come in any order, and one replaces another that's for the same millisecond. A minute
with several readings has the temperatures of the latest, and `readings_held` counts it once.

A silence of over 90 minutes is a *gap*. A reading whose `indoor` is over 60 °C is *faulty*: it's
saved, and its heating still counts toward a start, but its temperature is never learned from or
scored.

### Fits
A fit needs a little over four days of readings. It holds the newest two days back, and the new
model replaces the old one only if it predicts those days better. An error is the root mean square
miss in °C, over predictions of up to four hours.
- `progress` has `round`, `rounds`, `training_error` and `minutes_set_aside`.
- `fitted` has `adopted`, the new model's `held_back_error`, the old one's
  `previous_held_back_error` if there was one, and the `model` that answers from now on.
- A model has a `version`, `heat_loss` (the share of the difference from outdoors that's lost in an
  hour), `heater_strength` (°C an hour), `lag_minutes` and its latest `held_back_error`.

### Starts
A `start` reply has the saved `model`, the temperature that's `expected` at the wake time, and an
`outcome`.

| `outcome` | What to do |
|-|-|
| `on_time` | Heat at full power from `start`, the latest step that reaches the target. |
| `too_late` | Heat from `start`, the first step that's still to come, and expect to be `shortfall` °C under the target. |
| `warm_enough` | Don't heat. The reply has no `start`. |

A *step* is a minute, unless the call has `step_minutes`, for a thermostat that can only be
scheduled on the quarter hour, say. That's a whole number that divides 60, written without a point.
Steps count from the hour in UTC, so at +05:30 a step of 60 falls on the half hour. The wake time
needn't be on one. The start is rounded down, as from 05:59 to 05:45, so `expected` may be over the
target.

A start counts the heat that's already on its way, from the saved readings up to now, and from the
call's `heater` since the newest of them. The reply has `"heat_guessed":true` exactly if there's no
such reading from the last 90 minutes, or if a gap ended under five of the saved model's lags ago.

### Calibrated starts
A house that doesn't quite follow its model misses in the same way every morning. With
`"calibrate":true`, a start is planned with the heater strength that recent nights show, and nothing
is saved. Add `"calibrate": True` to the Python above, and the reply ends much like this, with five
nights:

    "calibration":{"factor":1,"nights":[{"ended":"2027-01-08T21:21:00.000Z","predicted":17.41,"measured":17.32,"factor":0.979},…]}

A *night* has `ended` with the longest run of full heating in the six hours up to the wake time's
time of day. Its `factor` is the multiple of the model's strength that would have `predicted` what
was `measured`. `nights` has up to five from the last seven days, newest first, and NOTES.md says
which ones count. The start's `factor` is their median, held to between 0.4 and 2.5, or 1 if there
are under three. A factor that keeps falling may be a failing heater.

## Limits
The figures are from simulated houses. NOTES.md has the smaller rules.

### Running the server
- **There's no TLS, and anyone who's let in may use every house.** Use a private network or a
  tunnel.
- **A data file that's been cut short passes for a write that a crash tore.** The server starts
  without the houses that were lost, and only its log says so. Keep a backup of the data folder.
- **There's room for 100,000 houses, as far as memory allows.** Each keeps its newest 60 UTC days
  that have readings, at about 40 bytes a reading. Once three quarters of the memory is in use,
  uploads get `not_saved` and large fits get `busy`, so `forget` some houses.

### Sending requests
- **A line over 1 MiB, a line with no `id` or a bad token closes the connection,** and drops its
  waiting calls. Send about 9,000 readings to a line, and no blank lines.
- **One bad value refuses its whole request,** so correct it and send the request again. Names have
  1 to 128 bytes, temperatures run from -100 to 100, and a `NaN` or an unknown field is refused. A
  reading may be dated at most five minutes ahead of the server's clock.
- **A connection isn't read while about 500,000 of its readings are waiting for the disk,** so a
  `start` that's behind them waits too. Each request counts as ten more, so about 45,000 uploads of
  one reading do the same. Nothing is refused for that. Give a very large upload its own connection.
- **A connection may have 100,000 fits waiting.** More get `busy`, so ask for those later.
- **Only a second's earliest reading counts.** If a gateway gives whole seconds and sends two in
  one, the later arrival is taken for a correction, which can miscount all the heating since the
  reading before. Give milliseconds, or send only the earlier one.
- **Many readings a minute are costly, and hold up other calls.** A house with one every second
  takes 200 MB, and its calibrated start takes about 25 ms. An upload takes about 50 ms for each day
  that it touches, and one that touches all 60 can stop every other call for a third of a second.
  Report less often if that matters.

### Asking for a start
- **The wake time has to be in the next seven days,** and the forecast has to come within three
  hours of both now and then. Its points are joined by straight lines however far apart they are,
  with no warning, so check that it covers tonight.
- **A call's own `indoor` is taken as it is, even over 60 °C.** Don't ask with a faulty sensor's
  value, or you'll be told `warm_enough`.
- **A home may not be warm on time after `heat_guessed`.** A floor-heated one woke 1 °C cold just
  after a gap, and 3.3 °C cold on old readings, which can put its start hours out. Send the latest
  readings, and wait for `saved` before you ask. They need no fit. After a gap, send the missing
  readings, and the next one again if its `heater` was an average over the gap. Or ask again once
  five lags have passed.
- **A start is never in the past, and the heater is taken to be off until it.** Asked at 05:50, a
  house that needed the step at 05:45 is `too_late`, even if its heater came on then. If no step is
  left before the wake time, the start is still the next one, and `expected` is for no heating. Ask
  a minute or two before a step.
- **Keep a start once it has come.** A gateway that asks on each step and takes the new answer never
  heats. One that asked again after its heater had come on, and obeyed, woke 0.5 °C colder.
- **A thermostat that holds a night minimum is warm a little early,** even with `calibrate`. Lower
  the minimum if that matters.

### Fits that are refused
A refused fit leaves the house's model as it was. A model is only replaced on days that test its
heater, so a house that has one is checked for the last three of these, in order.

| `code` | Why | The remedy |
|-|-|-|
| `too_little_history` or `too_little_heating` | There are too few sound readings, or under two hours of heating to train on. | Send more days, with some heating. |
| `too_steady` or `no_fit` | The house is held at one temperature, or its heater never stops. | Turn the thermostat down some degrees for a few nights, and wait two more days. |
| `too_little_heating` | The held-back days have under two hours of heating at full power. | Fit again when the house is being heated. |
| `heating_unexplained` | Over three quarters of their heating is set aside, for a window or a weakened heater. | Fit again after two days with the window shut. Or have the heater mended, or start afresh with over four days since it changed. Meanwhile, use `calibrate`. |
| `too_little_history` | Under a day of them is left that isn't set aside. | Fit again after two days with less airing. |

To *start afresh*, `forget` the house, send only the readings that you trust, and fit it.

### Fits that go wrong
A large `held_back_error` is a reason to doubt a model, but a first one is adopted whatever its
error. A small one isn't proof: after a slight weakening of the heater, or in a first fit, the hours
that a model overrates may be set aside.
- **A wrong model may stay,** since windows that it doesn't see count against the right one. In the
  same way, a draftier candidate can win on hours that only the old model takes for a window. Start
  afresh.
- **Airing is only harmless for up to three hours a day,** with windows that add 0.1 to 0.6 to the
  heat loss and a reading at least every five minutes (rule 5 in NOTES.md). Within that, 3,500
  houses that are heated twice a day had their heat loss and strength within 5%, or 10% for a slab.
  Longer or fainter airing can pass for the house itself, though half an hour of fainter airing left
  ordinary houses within 10%. If one of these exceptions applies, start afresh from days with less
  airing:
  - The house is aired over twelve times a day. About half of those with 13 to 36 airings were
    wrong.
  - A window is ajar through most of a day's only heating, which passed for a weaker heater in one
    such house in forty.
  - The heat loss is over 0.25, and a thermostat switches between readings. One in thirty was over
    25% out or refused.
  - The window is lost in a sensor's noise or its steps, as a slight one is with half degrees.
  - A house on a thermostat is aired just as it warms up each day, which can hide its lag.
- **Sparse readings blur when the heater switched,** so report at least every five minutes. Errors
  reached 0.12 °C with one every half hour and 0.4 °C with one every 90 minutes, and from an hour
  apart a few models were wrong. Half-hourly readings can also hide airing, which woke one house
  4 °C warm and can replace a right model. Or they can pass for airing, and get a fit refused.
- **A gap that ends just as the heater switches can sway a fit,** and make its error read too high.
  A floor-heated house that was silent for ten hours a day woke 0.5 °C cold. Send the missing
  readings.
- **A sensor that's stuck at 60 °C or under, or an outdoor one at any value, isn't noticed.** Six
  days of that cost houses their right model, and they woke 0.9 °C cold. With `indoor` stuck at 0,
  `calibrate` woke one 3.8 °C warm. Start afresh without those readings, or send them with an
  `indoor` over 60, which keeps their heating.
- **A fit in mild, sunny weather can take the sun for a snugger house,** and make the model worse
  for winter. Don't ask for fits outside the heating season.
- **A house that only just changes enough may be learned badly.** With a sensor that reports tenths,
  some had their heat loss and strength 50% too high. Use the remedy for `too_steady`.
- **Heavy walls aren't modeled,** and much of such a history may pass for open windows. Three houses
  woke 2 to 2.9 °C warm. Use `calibrate`, with which they woke 0.2 to 0.6 °C cold.
- **A house may be taken for its twin,** which has its lag and its cooling time (60 / heat loss
  minutes) swapped. Only a house that loses over 0.125 an hour, with a lag over 30 minutes, has one.
  A fit takes the quicker heater unless changing weather clearly tells them apart, so fit on days
  with changing weather.

### Calibrations that go wrong
- **A change takes up to three mornings to count,** so allow for that after work on the heater.
- **A window that's open on most nights counts as a weaker heater,** which woke a house 2 °C warm on
  a night with it shut. Don't calibrate on such a night.
- **Lost readings can sway the factor,** if they're too few to be a gap. Losing 90 minutes each
  evening woke a floor-heated house 0.9 °C cold. Have the next reading's `heater` cover their time.
- **A gap every day may leave no nights that count,** and so a factor of 1, above all with a slow
  heater. Send the missing readings.
- **A coarse sensor or sparse readings can sway the factor** of a house that follows its model, so
  use a plain start there. Nine houses in ten woke within 0.04 °C of their plain start's result with
  tenths or hourly readings. With half degrees that was 0.2 °C, and the worst was 1.6 °C warm.

## What's proved
The proofs are about what the model predicts, and **none says that a home really will be warm,** or
that calibrating helps. They take the store's and the listener's word for what they do. The rules'
numbers are those in NOTES.md.

**Starts (rules 1 to 3, and 13)**
- A call is planned from its own values, the clock, and the model and readings that were looked up
  for its house. Its answer is that plan's, and the code that answers it changes nothing.
- A start is a whole minute, on one of the call's steps, and not in the past by the server's clock.
- An `on_time` start is before the wake time, and is predicted to reach the target, which the next
  step isn't. A `too_late` start is the first step that's still to come, and is predicted to fall
  short. The answer is `warm_enough` exactly if the target is predicted to be met with the heater
  off.
- The prediction begins from the call's `indoor`, at the first whole minute that's over a second
  away, and has the heater off until the start and then at full power. It follows the model's
  equations and the forecast's straight lines, and is never NaN or infinite. With no reading from
  the last 90 minutes, its heat comes from the call's `heater` alone.
- If the readings that were looked up are in order, an answer has `heat_guessed` exactly if none is
  from the last 90 minutes, or they show a gap that ended under five lags ago, to within a minute.
- An answer has a shortfall above zero exactly when it's `too_late`. That's within 0.01 °C of the
  prediction, and `expected` is within 0.015 °C.
- For a house that has a model, a plan is refused only if the wake time isn't in the next week, or
  the forecast doesn't come within three hours of both ends of the night.

**Calibrated starts (rules 11 and 12)**
- A start is calibrated exactly if its call asks for that. The list above then holds for the saved
  model with its strength multiplied by the factor, and held to between 0.05 and 100.
- The first five of the nights that were found are used, and with under three the factor is 1.
  Otherwise it's a median of theirs, held to between 0.4 and 2.5. Apart from those limits and
  rounding, no one night takes it outside the range of the others.

**Adopting a model (rules 4 and 10)**
- A fit splits its house's readings once. The held-back ones span at least two days, and are all
  later than the rest. That rests on the readings' being in order, which is checked on every fit.
- Its rounds are given only the older readings, and the candidate comes from one of them. No other
  code offers a house a model, and no upload changes one.
- Unless the fit is refused, the candidate is adopted exactly if the house has no model, or it
  scores a lower error than the one that the house has at that moment. Both are scored on the same
  readings, and one is left out exactly if both would set it aside.
- A model is only challenged if the heating that's counted in the held-back days comes to two hours
  at full power, and a quarter of it isn't set aside.
- A fit is refused if one on readings that are marked as newer has already been judged.

**Waiting, saving and signing in (rules 6 and 7)**
- The code that answers `start` and `model` never runs a fit or a write, and uses nothing that
  waits.
- A request is taken only when its connection's queue says that it has room, and an upload that's
  taken is always queued.
- A call ends in `saved` or `fitted` only after the store has reported that its change is on disk.
- If there are tokens, no request is read until the library's check of the client's token has
  passed.

## What's only tested
The tests use simulated houses, and no real ones.

**Starts**
- A home that follows its model is warm on time and not long before, in changing weather, whatever
  its heater has been doing, and after a gap once there's no `heat_guessed`. With `calibrate`,
  that's tested with a reading every minute or every five, to 0.01 °C, and with no gaps or one of
  two hours on each earlier day.
- The right model and readings are looked up, in order and far enough back to show every gap, and
  the heat on its way is worked out rightly from them. `heat_guessed` ends in exactly the right
  minute.
- No later step at all reaches the target, and a stepped start is the plain one rounded down. A step
  that doesn't divide an hour is refused, and no step changes a calibration.
- The nights, their order and their factors are those that a plain search of the whole history
  finds. Four nights give the mean of the middle two, and the reply reports them.

**Readings and fits**
- The heating that's counted stays within a minute of what each second's earliest reading reports,
  apart from gaps, however the readings are spaced, ordered, split or repeated (rule 9).
- Within the limits above, fits succeed and recover a house wherever its readings begin and end,
  find its open windows at any hour (test/airing.py), and don't take a drafty or a sunny house for
  an aired one. They refuse one in which too little changes (rules 5 and 8).
- Faulty readings' values change no reply. A house with up to two days of them is still learned, and
  loses just the nights that include one.
- Each model's error is its real one, and the held-back days' heating is added up rightly. Newer
  readings are marked as newer, the named house gets the model, and the reply or the refusal says
  what happened.

**The server**
- JSON is read and written rightly, and each reply reaches its own request. `TOKENS` is read, and
  without it the server won't listen to other machines.
- Confirmed readings and models are saved as they were, and survive crashes, power failures and full
  disks.
- Other calls don't hold up a start. A very large upload is queued up to its limit and saved whole,
  and only a start that's behind it waits.
- Races do no harm. The gate runs each of three through the whole server 200 times, in drawn orders,
  and tries every order in which three fits can finish.
- A fit that runs out of memory leaves its connection working (test/memory.py).
- On four cores, a fit of the largest history takes about a second. A question about a week ahead
  takes about 2 ms while fits are running, with a reading every minute and nearly the longest lag,
  and calibrating adds about 1 ms (test/load.py). With a reading every second, a plain start takes
  about 10 ms (test/every_second.py).
