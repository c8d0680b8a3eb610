#!/usr/bin/env python3
"""gateway.py PORT: sends a week of a simulated house to a local server, fits it, and asks twice."""
import json
import math
import random
import socket
import sys
import time


def timestamp(seconds):
    return time.strftime("%Y-%m-%dT%H:%M:%SZ", time.gmtime(seconds))


def simulate(days, minutes_per_reading, heat_loss=0.05, strength=2.0, lag=25.0):
    """Returns readings up to now, for a house that's aired for half an hour each morning."""
    noise = random.Random(1)
    first = int(time.time()) // 60 - days * 1440
    indoor, heat, heated, readings = 17.0, 0.0, 0, []
    for minute in range(days * 1440):
        hour = minute % 1440 / 60
        outdoor = 4 - 4 * math.cos(hour / 24 * math.tau) + 3 * math.sin(minute / 1440)
        if minute % minutes_per_reading == 0:
            readings.append({
                "at": timestamp((first + minute) * 60),
                "indoor": round(indoor + noise.gauss(0, 0.05), 2),
                "outdoor": round(outdoor, 1),
                "heater": heated / minutes_per_reading,
            })
            heated = 0
        is_on = indoor < (20 if 6 <= hour < 22 else 15)
        heated += is_on
        heat += (is_on - heat) / lag
        loss = heat_loss + (0.6 if 9 <= hour < 9.5 else 0)
        indoor += (loss * (outdoor - indoor) + strength * heat) / 60
    return readings


def start_call(house, hours):
    """Asks for 20 degrees in this many hours, on a night at 2 degrees."""
    now = time.time()
    forecast = [{"at": timestamp(now + hour * 3600), "outdoor": 2} for hour in range(hours + 1)]
    wake = timestamp(now + hours * 3600)
    return dict(call="start", house=house, indoor=18, target=20, wake=wake, forecast=forecast)


def encode(id, call):
    return json.dumps({"id": id, **call}, separators=(",", ":")).encode() + b"\n"


def main():
    calls = [
        dict(call="history", house="elm", readings=simulate(7, 5)),
        dict(call="fit", house="elm"),
        start_call("elm", 8),
        start_call("elm", 1),
    ]
    with socket.create_connection(("127.0.0.1", int(sys.argv[1])), timeout=60) as server:
        replies = server.makefile()
        for id, call in enumerate(calls, 1):
            server.sendall(encode(id, call))
            for line in replies:
                print(line, end="")
                if json.loads(line)["reply"] != "progress":
                    break


if __name__ == "__main__":
    main()
