#!/usr/bin/env -S python3 -B
"""Runs the built server at its largest sizes, with real sockets, threads and time."""
import datetime
import json
import os
import subprocess
import sys
import time

from harness import (
    DEMO, PORT, Client, encode, exchange, fit_line, history_lines, running_server, simulate,
    start_call,
)

HOUSES = int(os.environ.get("HOUSES", 12))


def check_demo():
    output = subprocess.check_output([sys.executable, DEMO / "gateway.py", str(PORT)])
    outcomes = [json.loads(line).get("outcome") for line in output.splitlines()]
    assert outcomes[-2:] == ["on_time", "too_late"], output


def upload_largest_histories():
    """Each house gets a reading a minute for more days than are kept, in lines of nearly 1 MiB."""
    readings = simulate(61, 1)
    lines = [
        line
        for house in range(HOUSES)
        for line in history_lines(house, f"h{house}", readings, 14_000)
    ]
    assert 0.9 * 2**20 < max(map(len, lines)) <= 2**20
    began = time.monotonic()
    replies = exchange(lines)
    assert [reply["reply"] for reply in replies] == ["saved"] * len(lines), replies
    assert 59 * 1440 < replies[-1]["readings_held"] <= 60 * 1440
    oldest_kept = sorted({reading["at"][:10] for reading in readings})[-60]
    kept = sum(reading["at"][:10] >= oldest_kept for reading in readings)
    held = {reply["id"]: reply["readings_held"] for reply in replies}
    assert held == dict.fromkeys(range(HOUSES), kept), (held, kept)
    print(f"saved {HOUSES * len(readings)} readings in {time.monotonic() - began:.1f} s")


def outrun_the_disk():
    """Sends over twice as much as may wait, in small requests that each need their own sync."""
    readings = simulate(1, 1)[:490]
    lines = [encode(n, dict(call="history", house=f"n{n}", readings=readings)) for n in range(2500)]
    replies = exchange(lines + [encode(-1, start_call("elm", 8))])

    # The start isn't read until fewer than a thousand are waiting, beside the one being saved.
    saved_before_start = [reply["id"] for reply in replies].index(-1)
    assert replies.pop(saved_before_start)["outcome"] == "on_time"
    assert len(lines) - saved_before_start <= 1000, saved_before_start
    assert replies == [dict(reply="saved", id=n, readings_held=490) for n in range(len(lines))]
    print(f"a start behind {len(lines)} uploads was answered after {saved_before_start} of them")


def learn_slowest_house():
    """A start looks furthest back for the longest lag, so this house's questions cost the most."""
    # These touch 60 UTC days, so none are dropped, and the fit sees the heater start from cold.
    readings = simulate(59, 1, heat_loss=0.025, strength=1.0, lag=470.0)
    fit = exchange(history_lines(0, "slab", readings, 14_000) + [fit_line(1, "slab")])[-1]
    assert fit["adopted"] and fit["model"]["lag_minutes"] > 420, fit
    assert fit["held_back_error"] < 0.1, fit


def time_calibration():
    """Asks about the slowest house's last morning of the week, an hour before it's aired."""
    with Client() as client:
        def ask(calibrate):
            question = encode(0, dict(start_call("slab", 6 * 24 + 8), calibrate=calibrate))
            asked = time.monotonic()
            [reply] = client.ask(question)
            return time.monotonic() - asked, reply

        plain, calibrated = (min(ask(flag)[0] for _ in range(50)) for flag in (False, True))
        found = ask(True)[1]["calibration"]

    print(f"a start took {plain * 1000:.1f} ms, or {calibrated * 1000:.1f} ms if calibrated")
    assert len(found["nights"]) == 5 and abs(found["factor"] - 1) < 0.05, found
    assert calibrated < 0.010


def check_steps():
    """Asks the slowest house the longest question with every step, and one that it's too late for."""
    def ask(hours, **fields):
        call = dict(start_call("slab", hours), calibrate=True, **fields)
        steps = [step for step in range(1, 61) if 60 % step == 0]
        asked_at = time.time()
        replies = exchange([encode(step, dict(call, step_minutes=step)) for step in steps])
        assert [reply["id"] for reply in replies] == steps, replies
        for reply in replies:
            start = datetime.datetime.fromisoformat(reply["start"].replace("Z", "+00:00"))
            assert start.timestamp() > asked_at and start.timestamp() % (60 * reply["id"]) == 0, reply
        return replies

    assert all(reply["outcome"] == "on_time" and reply["expected"] >= 20 for reply in ask(168))
    assert all(reply["outcome"] == "too_late" for reply in ask(1, target=30))


def ask_during_fits():
    """Asks the longest question again and again, on the connection that has all the fits."""
    with Client() as client:
        began = time.monotonic()
        for house in range(HOUSES):
            client.send(fit_line(house, f"h{house}"))

        fits, waits = [], []
        while len(fits) < HOUSES:
            time.sleep(0.01)
            question = encode(-1, start_call("slab", 168))
            asked_at, asked = time.time(), time.monotonic()
            client.send(question)
            while (reply := client.last_reply())["id"] != -1:
                fits.append(reply)
            waits.append(time.monotonic() - asked)
            start = datetime.datetime.fromisoformat(reply["start"].replace("Z", "+00:00"))
            assert start.timestamp() > asked_at and start.timestamp() % 60 == 0, reply
        elapsed = time.monotonic() - began

    for fit in fits:
        assert fit["adopted"] and fit["held_back_error"] < 0.1, fit
        for name, truth in [("heat_loss", 0.05), ("heater_strength", 2), ("lag_minutes", 25)]:
            assert abs(fit["model"][name] / truth - 1) < 0.05, fit

    waits.sort()
    median = waits[len(waits) // 2]
    print(f"{HOUSES} fits took {elapsed:.1f} s, and {len(waits)} starts were answered meanwhile,")
    print(f"in {median * 1000:.1f} ms at the median and {waits[-1] * 1000:.1f} ms at worst")

    # If a start waited for even one of a fit's four rounds, it would take longer than this.
    assert median < elapsed / HOUSES / 8


def models():
    return exchange([encode(n, dict(call="model", house=f"h{n}")) for n in range(HOUSES)])


with running_server():
    check_demo()
    upload_largest_histories()
    outrun_the_disk()
    learn_slowest_house()
    time_calibration()
    check_steps()
    ask_during_fits()
    before = models()

# That server was killed, and this one starts on its data.
with running_server() as server:
    assert models() == before and len(before) == HOUSES

    # A shutdown doesn't wait for fits.
    with Client() as client:
        client.send(fit_line(0, "h0") * 500)
        assert next(client.replies)
        server.terminate()
        assert server.wait(10) == 0
