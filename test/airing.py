#!/usr/bin/env -S python3 -B
"""Fits houses that are aired at each hour of the day. That's too many fits for unoptimized code."""
import concurrent.futures
import itertools
import random

from harness import exchange, fit_line, history_lines, running_server, timestamp

BRICK, RADIATORS, SLAB = (0.05, 2, 25), (0.1, 5, 50), (0.015, 0.7, 400)

# A house, its sensor's noise, the share that its numbers may be out by, and a limit on its error.
HOUSES = [
    (BRICK, 0, 0.05, 0.03),
    (RADIATORS, 0, 0.05, 0.03),
    (SLAB, 0, 0.1, 0.03),
    (BRICK, 0.03, 0.1, 0.1),
    (RADIATORS, 0.03, 0.1, 0.1),
]

# What a window adds to the heat loss, and for how many hours.
WINDOWS = [(0.2, 1), (0.6, 1), (0.1, 3), (0.6, 3)]


def ten_days(house, noise, window, opening, seed):
    (heat_loss, strength, lag), (extra_loss, hours) = house, window
    sensor = random.Random(seed)
    indoor, heat, heater, readings = 20.0, 0.0, 0, []
    for minute in range(10 * 1440 + 1):
        if minute % 5 == 0:
            at, measured = timestamp(minute * 60), round(indoor + sensor.gauss(0, noise), 2)
            readings.append(dict(at=at, indoor=measured, outdoor=4, heater=heater))
        hour = minute // 60 % 24
        heater = int(6 <= hour < 10 or 17 <= hour < 21)
        heat += (heater - heat) / lag
        loss = heat_loss + (extra_loss if (hour - opening) % 24 < hours else 0)
        indoor += (loss * (4 - indoor) + strength * heat) / 60
    return readings


def is_right(reply, house, share, max_error):
    if reply["reply"] != "fitted":
        return False
    found = [reply["model"][field] for field in ["heat_loss", "heater_strength", "lag_minutes"]]
    return (
        max(reply["held_back_error"], reply["model"]["held_back_error"]) < max_error
        and all(abs(number / truth - 1) < share for number, truth in zip(found, house))
    )


def complaint(case):
    """Returns None if the house is learned rightly."""
    (house, noise, share, max_error), window, opening = case
    name = f"{house} with noise {noise} and window {window} at {opening}:00"
    readings = ten_days(house, noise, window, opening, seed=name)

    # Each is fitted after eight days, and the plain house again after two more.
    parts = [readings[:8 * 288 + 1], readings[8 * 288 + 1:]]
    for part in parts if (house, noise) == (BRICK, 0) else parts[:1]:
        reply = exchange(history_lines(1, name, part, len(part)) + [fit_line(2, name)])[-1]
        if not is_right(reply, house, share, max_error):
            return f"{name}, up to {part[-1]['at']}: {reply}"
    return None


with running_server():
    cases = list(itertools.product(HOUSES, WINDOWS, range(24)))
    with concurrent.futures.ThreadPoolExecutor(2) as pool:
        wrong = [text for text in pool.map(complaint, cases) if text]
    assert not wrong, "\n".join(wrong + [f"{len(wrong)} of {len(cases)} are wrong or refused"])
