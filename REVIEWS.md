# Reviews

## 2027-01-09, at 385aaa9
Three bugs, all seen on the built server. Each gives a wrong start with no warning.

Every house here follows the model's equations, without noise, and its readings are rounded to 0.01 °C.
Each `heater` is the true average since the reading before, unless it says otherwise. The question is
asked at 22:00, with the last reading's `indoor`, a wake time of 07:00 and the true forecast.

### Bug 1. A home whose gateway reports each switch can be learned wrongly, and wake cold
**Input.** The heat loss is 0.05, the strength 4 and the lag 25, and it's 9 °C outdoors. The house is
simulated by the second, from 19 °C at 00:00 on day 1 to 22:00 on day 15. From 05:00 to 09:00 and from
16:00 to 22:00, the heater is on for the first 110 seconds of every five minutes. There's a reading
every five minutes and one at each switch off: 05:00:00 (0), 05:01:50 (1), 05:05:00 (0), and so on. No
two share a minute. Send them all, fit, and ask with a target of 21.

**Right answer.** A strength of 4, and a start of about 06:00, by rules 2, 8 and 9. README.md invites
readings "on a timer and at each switch". Without the readings at the switches, the server does
answer 3.993 and 06:03. NOTES.md says that such times count in whole minutes, but none of those rules
has an exception for it.

**What it did.** The strength is **7.342**, with a `held_back_error` of 0.006. The start is `on_time`
at 06:20, `expected` is 21.09, and the house wakes at **20.00**.

**With a real thermostat's pattern.** The heat loss is 0.1, the strength 4 and the lag 15, over the same
days. In minute m it's 5 − 3 cos(2π(m − 240)/1440) + 3 sin(m/1500) °C outdoors. The heater is on for the
first (set point − indoor)/1.5 of every five minutes, to the second, but never on or off for under a
minute. The set point is 21 from 06:00 to 22:00, and otherwise 16. The fit gives a heat loss of 0.048
and a strength of 2.92, and sets 4,084 minutes aside. The start is `on_time` at 04:41, and the house
wakes at **19.19**. On the timer alone, it's 04:05 and 21.08.

### Bug 2. `calibrate` can spoil a right model's start for such a home
**Input.** Either house of bug 1, with one more reading, at 00:00:01 on day 1. Both are now learned
rightly, with errors under 0.01. Ask with `"calibrate":true`.

**Right answer.** A factor of 1 and the plain start, by rule 13: the sensor isn't coarse and the
readings aren't sparse. README.md says that rule 9 holds for fits and starts "from the first minute
that has two readings", which here is the first of all.

**What it did.** Both answers are `on_time`, with an `expected` just over 21.

| House | Plain start, and it wakes at | Factor | Calibrated start, and it wakes at |
|-|-|-|-|
| 110 seconds in five minutes | 05:59, 21.19 | **1.83** | 06:21, **19.95** |
| The thermostat | 04:05, 21.08 | **1.298** | 04:45, **18.97** |

### Bug 3. Just after a gap, a floor-heated home is told that it needs no heat, and wakes cold
**Input.** The heat loss is 0.05, the strength 2 and the lag 150, and it's 9 °C outdoors. From 20 °C on
day 1, the heater is on from 03:00 to 07:00 and from 15:00 to 19:00, with a reading every five minutes.
Days 1 to 14 are fitted. On day 20, the readings after 15:00 and before 22:00 are never sent. The one
at 22:00 is saved, with a `heater` of 4/7. Then ask, with a target of 20 or 21.

**Right answer.** A start that has it warm on time, or a warning. With no gap, a target of 21 gives
04:20 and 21.01. Rules 2 and 13 promise that once the readings are up to date, and README.md's only
advice is to send the latest ones. NOTES.md does give the guess that's made after a gap, so the owner
may prefer to make this an exception to those rules.

**What it did,** with or without `calibrate`. For 20, it's `warm_enough` with an `expected` of 20.18, and
the house wakes at **19.03**. For 21, it's `on_time` at 05:24, and it wakes at **19.86**. The house of the
ticket's case 7, silent only from 17:00 to 22:00 on day 20, wakes 0.74 °C cold.

### For the owner to decide
README.md or NOTES.md names each of these, and each can hurt a user. The house is that of the ticket's
case 1, and a floor-heated one has a strength of 2 and a lag of 150.
- **Old readings get no warning.** A floor-heated house whose newest reading was two hours old, and
  whose heater had just come on, was told `on_time` and woke 3.3 °C cold.
- **Asking again after heating has begun.** With a step of 60 and a target of 20.9, the heater came on
  at 06:00. At 06:38 the answer was `too_late`, with a start of 07:00. Obeying it wakes at 20.42, and
  carrying on wakes at 20.94.
- **A `too_late` start may come after the wake time,** as 07:00 did for 06:58. It heats for nothing.
- **Lost readings can sway `calibrate`.** Case 7's house lost those between 20:30 and 22:00 on days 15
  to 19, which is too short to be a gap, and the next told only its own five minutes. The factor was
  1.245, and it woke 0.9 °C cold.
- **Daily gaps sway a fit.** Silent from 12:00 to 22:00, that house got a strength of 4.18 and a lag of
  375, and woke 0.5 °C cold.
- **Mild, sunny weeks replace a right model.** A house on a thermostat, with a strength of 2, went from
  a heat loss of 0.05 to 0.038. It then woke 1.2 °C cold on a night at 0 °C.
- **Airing passes for a weak heater.** A window that's ajar through the day's only heating gave a strength
  of 3.29, with an error of 0.009. One that's ajar from 00:00 to 03:00 gave a factor of 0.64. On a night
  with it shut, they woke 1.2 and 2 °C warm.
- **A forecast with nothing about tonight is accepted.** Its two points were a year ago and a year ahead.

### What else was tried, and found no bug
- 1,600 drawn homes on timers and thermostats, with readings on whole minutes, in changing weather. All
  were learned to within 5%. Five, with strengths over 14, had errors of 0.05 to 0.2. About 9,500 starts,
  with every step and with or without `calibrate`, were on a step, were the plain start rounded down
  if `on_time`, and came within 0.25 °C of a separate simulation.
- Bad steps, odd JSON and text, times from the years 0 to 9999, and wake times from two seconds to just
  over a week away.
- A stranger without a token, four callers uploading at once, a restart after `kill -9`, and a second
  server on the same folder.
- Sixty days of readings a minute apart, fitted in 0.4 s, and a week's start with 23,000 shuffled
  forecast points.

Full disks, full memory, heavy walls, and a draftier candidate's winning on aired hours weren't tried.

## 2027-01-09, at b908d1c
A second look at the same code, where the review above didn't go. Three more bugs, all seen on the built
server. That review's bugs weren't tried again.

Every house here follows the model's equations a minute at a time, from 20 °C and a cold heater at 00:00
on day 1. Its readings are rounded to 0.01 °C, and each `heater` is the true average since the one before.
The question is asked at 22:00 on the last day, with the true `indoor` and forecast, a target of 21 and a
wake time of 07:00. All times were shifted by whole minutes, to make that 22:00 the server's now.

### Bug 4. A sensor that's stuck for some hours spoils the model, and can cost a house its right one
**Input.** The house of the ticket's case 1, with 20 days of readings. From 00:00 to 06:00 on day 6, each
`indoor` is 85, which is a common sensor's value after a reset. Send them all, fit, and ask.

**Right answer.** A heat loss of 0.05, a strength of 4 and a start of 05:59, or else a refused fit. NOTES.md
takes a rise of over 5 °C for a faulty sensor, though it only promises to set aside the hour after it.
The server does give that answer if those readings are left out, or are 0, or last only an hour.

**What it did.** It adopted each of these, and the start came with no warning but the model's error. In
the last row, days 1 to 14 had been fitted first, and **the right model was replaced**.

| `indoor` is 85 for | Heat loss | Strength | Error | Answer | It wakes at |
|-|-|-|-|-|-|
| those six hours | 0.034 | 3.32 | 0.46 | `on_time` at 06:26 | **19.50** |
| all of day 6 | 0.019 | 3.25 | 0.73 | `warm_enough`, expecting 21.50 | **18.45** |
| days 17 to 19 | 0.014 | 2.68 | 1.56 | `warm_enough`, expecting 22.05 | **18.45** |

With `calibrate`, they wake at 19.71, 18.45 and 18.45. A sensor that only repeats its last value, from 00:00
on day 15 to 16:40 on day 20, also gets the right model replaced, and the house wakes at 20.14.

### Bug 5. With a reading every half hour, daily airing changes what's learned
**Input.** The heat loss is 0.15, the strength 8 and the lag 15, and it's 0 °C outdoors. The set point is 21
from 06:00 to 22:00, and otherwise 16. Each minute, the heater comes on if it's over 0.25 °C under that, and
goes off if it's over 0.25 °C above. A window adds 0.2 to the heat loss from 14:00 to 16:00 each day.
There's a reading every 30 minutes, for 14 days. Send them all, fit, and ask.

**Right answer.** What the house gets with the window shut, by rule 5: a heat loss of 0.144, a strength of
7.7, and a start of 04:30 that wakes it at 20.89. None of that rule's five exceptions applies, and only
rule 8 asks for a reading every five minutes. README.md warns of wrong models "from an hour apart".

**What it did.** It set nothing aside, and adopted a heat loss of **0.098** and a strength of **4.84**, with an
error of 1.52. The start is `on_time` at 03:45, `expected` is 21.03, and the house wakes at **25.03**. If the
airing only begins on day 8, after a right fit, a fit on day 21 **replaces the right model**, and it wakes at 23.78.

Of some ordinary thermostat houses that are learned to within 15% unaired, airing spoiled 9 fits in 264 with a
reading every 30 minutes, 37 in 276 with one an hour, and none in 1,152 with one every 5 to 20 minutes.
Aired 8 or 12 times a day, three drawn houses went wrong with one every 15.

### Bug 6. A switch that's reported in the same second as the timer's reading miscounts the heating
**Input.** The heat loss is 0.05, the strength 4 and the lag 25, and it's 9 °C outdoors, for 14 days. From 05:00
to 09:00 and from 16:00 to 22:00, the heater is on for the first two minutes of every five. The gateway reports
every five minutes and at each switch, and its timer runs half a second behind the thermostat's:
05:00:00.100 (0), 05:00:00.600 (1), 05:02:00 (1), 05:05:00.100 (0), 05:05:00.600 (1), and so on.

**Right answer.** A strength of 4 and a start of 06:18, by rules 8 and 9. The server does give those if each
pair is sent in the other order, or if the timer's reading is at 05:00:01. README.md says that a reading
replaces one for the same second, so the owner may prefer an exception. But it also invites readings "on a
timer and at each switch", in any order, and rule 9 says "however its readings arrive".

**What it did.** The strength is **1.602**, with an error of only 0.014. The start is `on_time` at 05:37,
`expected` is 21.02, and the house wakes at **23.41**, with or without `calibrate`. The house of the ticket's
case 1, with such a pair at each switch and a timer of 15 minutes, is refused with `too_little_heating`,
though it's heated for four hours a day.

### For the owner to decide
- **Heavy walls,** which README.md names. Three such houses on a thermostat woke 2 to 2.9 °C warm, with errors
  of 0.56 to 0.83. With `calibrate`, they woke 0.2 to 0.6 °C cold.
- **Sparse readings can pass for windows.** Take bug 5's thermostat and readings, with a heat loss of 0.1, a
  strength of 6, 9 °C outdoors and no airing at all. Its 14 days are refused with `too_little_history`.
- **Other sensor faults have no rule.** With `outdoor` stuck at 0 from day 15, case 1's house lost its right
  model and woke 0.9 °C cold. With `indoor` at 0 on those days it kept it, but `calibrate` woke it 3.8 °C warm.
- **A data file that's cut short loses confirmed houses.** The server starts, and only its log says so. That's
  the store's way with a torn write. A file with changed bytes, or a missing one, does stop it.

### What else was tried, and found no bug
- About 1,100 drawn houses, each with and without airing, and with a reading every one to five minutes. They had
  modulating, weather-compensated, short-cycling or tariff-led heaters, or weekend or holiday use, as well as
  timers and thermostats. All had their heat loss and strength within 10%.
- About 300 houses at the limits of heat loss and lag, of which one, with 0.0021 and 480, got `no_fit`. Airing
  with a sensor that reports tenths, single wild readings, and two months at one temperature.
- Airing for four to ten hours a day after a right fit. No draftier candidate won.
- Full memory and a restart with it, a file size limit and recovery from it, a data folder that's deleted while
  in use or reached through a link, and data that was saved in each of the two earlier formats.
- Starts while 1,500 houses uploaded 59 days each, while 20,000 sent one reading, and during fits on 40
  connections. The slowest took 0.1 s. A restart with that gigabyte took 2 s.
- Huge, deeply nested and too long lines, names that differ only by a NUL or a space, and a `fit`, a
  `forget` and a new history that were sent together.

A disk that's really full, and a change of the server's clock, weren't tried.
