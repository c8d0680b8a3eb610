#!/usr/bin/env python3
"""Runs the largest house through the built server. It has a reading for every second."""
import json
import os
import pathlib
import socket
import subprocess
import sys
import time

sys.path.insert(0, str(pathlib.Path(__file__).resolve().parent.parent / "demo"))
sys.dont_write_bytecode = True
from gateway import encode, simulate, start_call

PORT = int(os.environ["PORT"])


def check(connection, replies):
    def ask(call):
        connection.sendall(encode(1, call))
        return next(reply for reply in replies if reply["id"] == 1 and reply["reply"] != "progress")

    def upload(readings):
        return ask(dict(call="history", house="slab", readings=readings)).get("readings_held")

    minutes = simulate(59, 1, heat_loss=0.025, strength=1.0, lag=470.0)
    for at in range(0, len(minutes), 200):
        held = upload([
            dict(reading, at=f"{reading['at'][:-3]}{second:02}Z")
            for reading in minutes[at:at + 200]
            for second in range(60)
        ])
    assert held == len(minutes), held

    # This rewrites every day at once.
    assert upload(minutes[::1440]) == held

    fit = ask(dict(call="fit", house="slab"))
    assert fit["adopted"] and fit["model"]["lag_minutes"] > 420, fit
    assert fit["held_back_error"] < 0.1, fit

    # The wake time is an hour before the house is aired, so its nights have no open window.
    asked = time.monotonic()
    found = ask(dict(start_call("slab", 6 * 24 + 8), calibrate=True))["calibration"]
    print(f"a calibrated start took {(time.monotonic() - asked) * 1000:.0f} ms")
    assert len(found["nights"]) == 5 and abs(found["factor"] - 1) < 0.05, found

    def time_start():
        asked = time.monotonic()
        assert ask(start_call("slab", 168))["outcome"] == "on_time"
        return time.monotonic() - asked

    # A fit begins by merging five million readings, which takes ten times as long as a start.
    alone, as_fit_begins = [], []
    for _ in range(3):
        alone.append(time_start())
        connection.sendall(encode(2, dict(call="fit", house="slab")))
        time.sleep(0.005)
        as_fit_begins.append(time_start())
        assert next(reply for reply in replies if reply["reply"] != "progress")["reply"] == "fitted"
    print(f"a start took {min(alone) * 1000:.0f} ms, or {min(as_fit_begins) * 1000:.0f} in a fit")
    assert min(as_fit_begins) < 4 * max(alone)


command = [os.environ["PROGRAM"], "--listen", f"127.0.0.1:{PORT}"]
server = subprocess.Popen(command, stdout=subprocess.PIPE)
try:
    assert server.stdout.readline().startswith(b"listening")
    with socket.create_connection(("127.0.0.1", PORT), timeout=120) as connection:
        connection.setsockopt(socket.IPPROTO_TCP, socket.TCP_NODELAY, 1)
        check(connection, map(json.loads, connection.makefile()))
finally:
    server.kill()
