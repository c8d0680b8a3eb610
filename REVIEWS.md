# Reviews

## 2027-01-09, at 385aaa9
Three bugs, all seen on the built server. Each gives a wrong start with no warning.

Every house here follows the model's equations, without noise, and its readings are rounded to 0.01 °C.
Each `heater` is the true average since the reading before, unless it says otherwise. The question is
asked at 22:00, with the last reading's `indoor`, a wake time of 07:00 and the true forecast.

### Bug 1. A home whose gateway reports each switch can be learned wrongly, and wake cold
**Input.** The heat loss is 0.05, the strength 4 and the lag 25, and it's 9 °C outdoors. The house is
simulated by the second, from 19 °C at 00:00 on day 1 to 22:00 on day 15. From 05:00 to 09:00 and from
16:00 to 22:00, the heater is on for the first 110 seconds of every five minutes. There's a reading
every five minutes and one at each switch off: 05:00:00 (0), 05:01:50 (1), 05:05:00 (0), and so on. No
two share a minute. Send them all, fit, and ask with a target of 21.

**Right answer.** A strength of 4, and a start of about 06:00, by rules 2, 8 and 9. README.md invites
readings "on a timer and at each switch". Without the readings at the switches, the server does
answer 3.993 and 06:03. NOTES.md says that such times count in whole minutes, but none of those rules
has an exception for it.

**What it did.** The strength is **7.342**, with a `held_back_error` of 0.006. The start is `on_time`
at 06:20, `expected` is 21.09, and the house wakes at **20.00**.

**With a real thermostat's pattern.** The heat loss is 0.1, the strength 4 and the lag 15, over the same
days. In minute m it's 5 − 3 cos(2π(m − 240)/1440) + 3 sin(m/1500) °C outdoors. The heater is on for the
first (set point − indoor)/1.5 of every five minutes, to the second, but never on or off for under a
minute. The set point is 21 from 06:00 to 22:00, and otherwise 16. The fit gives a heat loss of 0.048
and a strength of 2.92, and sets 4,084 minutes aside. The start is `on_time` at 04:41, and the house
wakes at **19.19**. On the timer alone, it's 04:05 and 21.08.

### Bug 2. `calibrate` can spoil a right model's start for such a home
**Input.** Either house of bug 1, with one more reading, at 00:00:01 on day 1. Both are now learned
rightly, with errors under 0.01. Ask with `"calibrate":true`.

**Right answer.** A factor of 1 and the plain start, by rule 13: the sensor isn't coarse and the
readings aren't sparse. README.md says that rule 9 holds for fits and starts "from the first minute
that has two readings", which here is the first of all.

**What it did.** Both answers are `on_time`, with an `expected` just over 21.

| House | Plain start, and it wakes at | Factor | Calibrated start, and it wakes at |
|-|-|-|-|
| 110 seconds in five minutes | 05:59, 21.19 | **1.83** | 06:21, **19.95** |
| The thermostat | 04:05, 21.08 | **1.298** | 04:45, **18.97** |

### Bug 3. Just after a gap, a floor-heated home is told that it needs no heat, and wakes cold
**Input.** The heat loss is 0.05, the strength 2 and the lag 150, and it's 9 °C outdoors. From 20 °C on
day 1, the heater is on from 03:00 to 07:00 and from 15:00 to 19:00, with a reading every five minutes.
Days 1 to 14 are fitted. On day 20, the readings after 15:00 and before 22:00 are never sent. The one
at 22:00 is saved, with a `heater` of 4/7. Then ask, with a target of 20 or 21.

**Right answer.** A start that has it warm on time, or a warning. With no gap, a target of 21 gives
04:20 and 21.01. Rules 2 and 13 promise that once the readings are up to date, and README.md's only
advice is to send the latest ones. NOTES.md does give the guess that's made after a gap, so the owner
may prefer to make this an exception to those rules.

**What it did,** with or without `calibrate`. For 20, it's `warm_enough` with an `expected` of 20.18, and
the house wakes at **19.03**. For 21, it's `on_time` at 05:24, and it wakes at **19.86**. The house of the
ticket's case 7, silent only from 17:00 to 22:00 on day 20, wakes 0.74 °C cold.

### For the owner to decide
README.md or NOTES.md names each of these, and each can hurt a user. The house is that of the ticket's
case 1, and a floor-heated one has a strength of 2 and a lag of 150.
- **Old readings get no warning.** A floor-heated house whose newest reading was two hours old, and
  whose heater had just come on, was told `on_time` and woke 3.3 °C cold.
- **Asking again after heating has begun.** With a step of 60 and a target of 20.9, the heater came on
  at 06:00. At 06:38 the answer was `too_late`, with a start of 07:00. Obeying it wakes at 20.42, and
  carrying on wakes at 20.94.
- **A `too_late` start may come after the wake time,** as 07:00 did for 06:58. It heats for nothing.
- **Lost readings can sway `calibrate`.** Case 7's house lost those between 20:30 and 22:00 on days 15
  to 19, which is too short to be a gap, and the next told only its own five minutes. The factor was
  1.245, and it woke 0.9 °C cold.
- **Daily gaps sway a fit.** Silent from 12:00 to 22:00, that house got a strength of 4.18 and a lag of
  375, and woke 0.5 °C cold.
- **Mild, sunny weeks replace a right model.** A house on a thermostat, with a strength of 2, went from
  a heat loss of 0.05 to 0.038. It then woke 1.2 °C cold on a night at 0 °C.
- **Airing passes for a weak heater.** A window that's ajar through the day's only heating gave a strength
  of 3.29, with an error of 0.009. One that's ajar from 00:00 to 03:00 gave a factor of 0.64. On a night
  with it shut, they woke 1.2 and 2 °C warm.
- **A forecast with nothing about tonight is accepted.** Its two points were a year ago and a year ahead.

### What else was tried, and found no bug
- 1,600 drawn homes on timers and thermostats, with readings on whole minutes, in changing weather. All
  were learned to within 5%. Five, with strengths over 14, had errors of 0.05 to 0.2. About 9,500 starts,
  with every step and with or without `calibrate`, were on a step, were the plain start rounded down
  if `on_time`, and came within 0.25 °C of a separate simulation.
- Bad steps, odd JSON and text, times from the years 0 to 9999, and wake times from two seconds to just
  over a week away.
- A stranger without a token, four callers uploading at once, a restart after `kill -9`, and a second
  server on the same folder.
- Sixty days of readings a minute apart, fitted in 0.4 s, and a week's start with 23,000 shuffled
  forecast points.

Full disks, full memory, heavy walls, and a draftier candidate's winning on aired hours weren't tried.
