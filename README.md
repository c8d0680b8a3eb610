# When to Start Heating

A TCP server that learns how each house warms and cools, and says when to start heating so that it's
warm as people wake. It fits heat loss, heater strength and lag from a gateway's readings, sets aside
what looks like open windows, and answers from its last good model while better fits run.

    stet build
    tmp/main --listen 127.0.0.1:9000     # saves to ./data, or to --data DIR
    python3 demo/gateway.py 9000         # in another terminal: a week of one house, a fit, two questions

To listen where other machines can connect, set `TOKENS=name:token,…`, with long random tokens. A
client's first line then has to be `{"token":"…"}`, and it gets `{"reply":"signed_in"}`. There's no
TLS, so use a private network or a tunnel.

## The protocol
Each request and reply is a JSON object on one line, ended by a newline. A request has an integer
`id`, a `call` and a `house`, and its replies repeat the `id`. Temperatures are in °C, and times are
in RFC 3339.

| `call` | Other fields | `reply` |
|-|-|-|
| `history` | `readings`, each with `at`, `indoor`, `outdoor` and `heater` | `saved`, with `readings_held` |
| `fit` | | `progress` after each of four rounds, and then `fitted` |
| `start` | `indoor` now, `target`, `wake`, a `forecast` of `at` and `outdoor`, and optionally `heater` now (0) | `start` |
| `model` | | `model` |
| `forget` | | `forgotten`, once the house's readings and model are removed |

`heater` runs from 0 (off) to 1 (full power). In a reading, it's the average since the one before.

Send as many requests as you like without waiting, and keep reading as you do. `start` and `model`
are answered at once, ahead of earlier calls that are still going. `history` and `forget` are saved
in order, and a `fit` sees everything that was sent before it. There's one exception: while about
500,000 of a connection's readings are waiting for the disk, it isn't read, so a `start` that's sent
behind them waits too. An upload is never refused for that, so give a very large one its own
connection.

    {"id":1,"call":"history","house":"elm","readings":[{"at":"2027-01-08T06:00:00Z","indoor":16.5,"outdoor":2,"heater":0}]}
    {"reply":"saved","id":1,"readings_held":1}

**A fit** needs a little over four days of readings. It holds the newest two days back, and scores
both the new model and the old one on them. An error is the root mean square miss in °C, over
predictions of up to four hours.
- `progress` has `round`, `rounds`, `training_error` and `minutes_set_aside`.
- `fitted` has `adopted`, the new model's `held_back_error`, the old one's
  `previous_held_back_error` if there was one, and the `model` that answers from now on.
- A model has a `version`, `heat_loss` (the share of the difference from outdoors that's lost in an
  hour), `heater_strength` (°C an hour), `lag_minutes` and its latest `held_back_error`.

The readings may begin and end at any time. A fit works out how much heat was on its way at the
oldest one, and the held-back days begin with the heat that the readings before them leave, which
each model follows through its own lag. But nobody knows what the heater did during a gap of over 90
minutes, so **a gap that ends just as the heater switches can sway a fit, and can make its error
read too high.**

A stretch of the held-back days is set aside only if both models take it for an open window, and both
errors are over all that's left. A first model decides that alone. Readings can't always tell weak
heating from a window, so if both models overrate the heater, its hours may still be set aside. The
error then reads too low, or the fit is refused with `too_little_history`. The remedy is to `forget`
the house, and send only the readings since its heating changed.

**A start** has the `model` that it used, the temperature that's `expected` at the wake time, and an
`outcome`:

| `outcome` | What to do |
|-|-|
| `on_time` | Heat at full power from `start`, the latest minute that reaches the target |
| `too_late` | Heat from `start`, the first minute possible, and expect to be `shortfall` °C under the target |
| `warm_enough` | Nothing, so there's no `start` |

A start counts the heat that's already on its way, which follows from the `heater` values of the
house's saved readings, through the model's lag. From the newest reading until now, the heater is
taken to have been at the call's `heater`. Readings that are dated after now, or aren't saved yet,
don't count. If the newest one that counts is over 90 minutes old, or there's none, the heater is
taken to have been at the call's `heater` all along, which can put a slow heater's start hours out.
**So send a house's latest readings, and wait for `saved`, before you ask.** They don't need a fit.

**Any call** may end with an `error` reply, which has a `code` and a `message`. The code is
`bad_request` or one of those in [src/refusal.stet](src/refusal.stet). If the connection ends before
a reply, it's safe to send the request again. NOTES.md has the limits and the smaller rules.

## What's proved
- A start time is a whole minute, and isn't before the clock reading that it was planned from. An
  `on_time` start is before the wake time.
- By the model's prediction, an `on_time` start reaches the target and a minute later doesn't,
  `too_late` means that the earliest start falls short, and `warm_enough` that no heat is needed.
- With no reading from the last 90 minutes, the heat on its way is just the call's `heater`.
- An answer has a shortfall above zero exactly when it's `too_late`.
- When a fit's model is considered, it's adopted exactly if the house has none or it scores a lower
  error than the old one on the same samples. Otherwise the old one stays.
- Those samples leave out a held-back reading exactly if both models would set it aside. The old
  model is the one that the house has at that moment, even if another fit has just replaced it. What
  one model takes for a window is only tested.
- The code that answers `start` and `model` never runs a fit or a write, and a `start` reads only the
  clock and what's already saved.
- If there are tokens, no request is read until the sign-in check has passed.

## What's only tested
- The prediction, the forecast's interpolation, the size of a shortfall, how an error is scored,
  and that each call passes the right values to the proved functions.
- The heat that recent readings leave on its way, and that a simulated home that follows its model is
  warm on time and not long before, whatever its heater has been doing.
- That each model's error is its real one, wherever the held-back days begin.
- That fits recover a house wherever its readings begin and end, find its open windows and aren't
  swayed by the held-back days. All of that is on simulated houses that follow the same equations,
  and none on real ones. NOTES.md has the cases where a fit is known to go wrong.
- The protocol, the check of a token, clients that act at once, and that confirmed readings and
  models survive crashes, power failures and full disks.
- Speed. On four cores, a fit of the largest history takes about a second, and a question about a
  week ahead is answered in about 2 ms while fits are running, even for a house with that history and
  nearly the longest lag (test/load.py).
