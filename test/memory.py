#!/usr/bin/env python3
"""Fills the built server's memory, which a scene can't do, and then asks for fits and a start."""
import json
import os
import pathlib
import socket
import subprocess
import sys

sys.path.insert(0, str(pathlib.Path(__file__).resolve().parent.parent / "demo"))
sys.dont_write_bytecode = True
from gateway import encode, simulate, start_call

PORT = int(os.environ["PORT"])
FITS = 8


def last_replies(connection, replies, lines):
    """Sends the lines, and returns the reply that ends each one."""
    connection.sendall(b"".join(lines))
    return [next(reply for reply in replies if reply["reply"] != "progress") for _ in lines]


def check(exchange):
    readings = simulate(59, 1)
    uploads = [
        encode(0, dict(call="history", house="elm", readings=readings[at:at + 1440]))
        for at in range(0, len(readings), 1440)
    ]
    assert exchange(uploads + [encode(1, dict(call="fit", house="elm"))])[-1]["adopted"]

    for house in range(1000):
        replies = exchange([line.replace(b'"elm"', b'"h%d"' % house) for line in uploads])
        if replies[-1]["reply"] != "saved":
            break
    assert replies[-1]["code"] == "not_saved", replies[-1]

    fits = [encode(n, dict(call="fit", house="elm")) for n in range(FITS)]
    replies = exchange(fits)
    assert [reply.get("code") for reply in replies] == ["busy"] * FITS, replies
    assert exchange([encode(0, start_call("elm", 8))])[0]["outcome"] == "on_time"

    # Forgetting houses makes room again.
    exchange([encode(n, dict(call="forget", house=f"h{n}")) for n in range(house + 1)])
    assert exchange(fits[:1])[0]["reply"] == "fitted"


command = [os.environ["PROGRAM"], "--listen", f"127.0.0.1:{PORT}"]
server = subprocess.Popen(command, stdout=subprocess.PIPE, env={**os.environ, "STET_MEMORY": "200M"})
try:
    assert server.stdout.readline().startswith(b"listening")
    with socket.create_connection(("127.0.0.1", PORT), timeout=120) as connection:
        replies = map(json.loads, connection.makefile())
        check(lambda lines: last_replies(connection, replies, lines))
finally:
    server.kill()
