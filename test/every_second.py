#!/usr/bin/env -S python3 -B
"""Runs the largest house through the built server. It has a reading for every second."""
import time

from harness import Client, encode, fit_line, running_server, simulate, start_call


def check(client):
    def ask(call):
        [reply] = client.ask(encode(1, call))
        assert reply["id"] == 1, reply
        return reply

    def upload(readings):
        return ask(dict(call="history", house="slab", readings=readings)).get("readings_held")

    minutes = simulate(59, 1, heat_loss=0.025, strength=1.0, lag=470.0)
    for at in range(0, len(minutes), 200):
        held = upload([
            dict(reading, at=f"{reading['at'][:-3]}{second:02}Z")
            for reading in minutes[at:at + 200]
            for second in range(60)
        ])
    assert held == len(minutes), held

    # This rewrites every day at once.
    assert upload(minutes[::1440]) == held

    fit = ask(dict(call="fit", house="slab"))
    assert fit["adopted"] and fit["model"]["lag_minutes"] > 420, fit
    assert fit["held_back_error"] < 0.1, fit

    # The wake time is an hour before the house is aired, so its nights have no open window.
    asked = time.monotonic()
    found = ask(dict(start_call("slab", 6 * 24 + 8), calibrate=True))["calibration"]
    print(f"a calibrated start took {(time.monotonic() - asked) * 1000:.0f} ms")
    assert len(found["nights"]) == 5 and abs(found["factor"] - 1) < 0.05, found

    def time_start():
        asked = time.monotonic()
        assert ask(start_call("slab", 168))["outcome"] == "on_time"
        return time.monotonic() - asked

    # A fit begins by merging five million readings, which takes ten times as long as a start.
    alone, as_fit_begins = [], []
    for _ in range(3):
        alone.append(time_start())
        client.send(fit_line(2, "slab"))
        time.sleep(0.005)
        as_fit_begins.append(time_start())
        assert client.last_reply()["reply"] == "fitted"
    print(f"a start took {min(alone) * 1000:.0f} ms, or {min(as_fit_begins) * 1000:.0f} in a fit")
    assert min(as_fit_begins) < 4 * max(alone)


with running_server(), Client() as client:
    check(client)
