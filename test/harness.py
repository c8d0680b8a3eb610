"""Starts the built server and talks to it, for the scripts here. With no #! line, it isn't one."""
import contextlib
import json
import os
import pathlib
import socket
import subprocess
import sys
import threading

DEMO = pathlib.Path(__file__).resolve().parent.parent / "demo"
PORT = int(os.environ["PORT"])

# The scripts use the demo's house and calls too, and import them from here.
sys.path.insert(0, str(DEMO))
from gateway import encode, simulate, start_call, timestamp


@contextlib.contextmanager
def running_server(**settings):
    """Gives the server's process once it's listening, and kills it at the end."""
    command = [os.environ["PROGRAM"], "--listen", f"127.0.0.1:{PORT}"]
    with subprocess.Popen(command, stdout=subprocess.PIPE, env={**os.environ, **settings}) as server:
        try:
            assert server.stdout.readline().startswith(b"listening")
            yield server
        finally:
            server.kill()


class Client:
    """One connection, to use in a `with`. `replies` has every reply, as it arrives."""

    def __init__(self):
        self.socket = socket.create_connection(("127.0.0.1", PORT), timeout=120)
        self.socket.setsockopt(socket.IPPROTO_TCP, socket.TCP_NODELAY, 1)
        self.file = self.socket.makefile()
        self.replies = map(json.loads, self.file)

    def __enter__(self):
        return self

    def __exit__(self, *_):
        self.file.close()
        self.socket.close()

    def send(self, *lines):
        self.socket.sendall(b"".join(lines))

    def last_reply(self):
        """Returns the next reply that ends a request, which is any but `progress`."""
        return next(reply for reply in self.replies if reply["reply"] != "progress")

    def ask(self, *lines):
        """Sends the lines, waits for as many requests to end, and returns their last replies."""
        self.send(*lines)
        return [self.last_reply() for _ in lines]


def exchange(lines):
    """Sends the lines on a new connection, closes its sending side, and returns all the replies."""
    with Client() as client:
        def send():
            client.send(*lines)
            client.socket.shutdown(socket.SHUT_WR)

        threading.Thread(target=send, daemon=True).start()
        return list(client.replies)


def history_lines(id, house, readings, per_line):
    return [
        encode(id, dict(call="history", house=house, readings=readings[at:at + per_line]))
        for at in range(0, len(readings), per_line)
    ]


def fit_line(id, house):
    return encode(id, dict(call="fit", house=house))
