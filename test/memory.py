#!/usr/bin/env -S python3 -B
"""Fills the built server's memory, which a scene can't do, and then asks for fits and a start."""
from harness import Client, encode, fit_line, history_lines, running_server, simulate, start_call

FITS = 8


def check(client):
    uploads = history_lines(0, "elm", simulate(59, 1), 1440)
    assert client.ask(*uploads, fit_line(1, "elm"))[-1]["adopted"]

    for house in range(1000):
        replies = client.ask(*(line.replace(b'"elm"', b'"h%d"' % house) for line in uploads))
        if replies[-1]["reply"] != "saved":
            break
    assert replies[-1]["code"] == "not_saved", replies[-1]

    fits = [fit_line(n, "elm") for n in range(FITS)]
    replies = client.ask(*fits)
    assert [reply.get("code") for reply in replies] == ["busy"] * FITS, replies
    assert client.ask(encode(0, start_call("elm", 8)))[0]["outcome"] == "on_time"

    # Forgetting houses makes room again.
    client.ask(*(encode(n, dict(call="forget", house=f"h{n}")) for n in range(house + 1)))
    assert client.ask(fits[0])[0]["reply"] == "fitted"


with running_server(STET_MEMORY="200M"), Client() as client:
    check(client)
