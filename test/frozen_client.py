#!/usr/bin/env python3
"""A client's program freezes, while its system goes on accepting what the relay sends. This needs
real sockets, since the simulated ones don't acknowledge anything."""
import json
import os
import socket
import subprocess
import time

PORT = int(os.environ["PORT"])
SILENCE_SECONDS = 2
NAMES = ["barge", "shore-1", "shore-2", "doser", "blower"]


def start_relay():
    settings = [{"name": "rate", "min": 0, "max": 1000, "tolerance": 0}]
    machines = [{"name": kind, "kind": kind, "pipes": ["north"], "settings": settings} for kind in NAMES[3:]]
    with open("site.json", "w") as file:
        json.dump({"purge_seconds": 1, "machines": machines}, file)

    tokens = ",".join(f"{name}:secret-token-of-{name}" for name in NAMES)
    options = ["--listen", f"127.0.0.1:{PORT}", "--site", "site.json", "--silence-limit", f"{SILENCE_SECONDS}s"]
    return subprocess.Popen(
        [os.environ["PROGRAM"], *options], env={**os.environ, "TOKENS": tokens}, stdout=subprocess.PIPE
    )


class Client:
    def __init__(self, name):
        self.socket = socket.create_connection(("127.0.0.1", PORT), timeout=30)
        self.lines = self.socket.makefile()
        self.order = "order 0 stop rate=0"
        self.say(f"hello {name} secret-token-of-{name}")

    def say(self, line, replies=("ok",)):
        self.spoke_at = time.monotonic()
        self.socket.sendall(f"{line}\n".encode())
        while not (answer := self.lines.readline()).startswith(replies):
            assert answer and not answer.startswith(("no", "bye")), (line, answer)
            if answer.startswith("order"):
                self.order = answer.strip()

    def report(self):
        _, number, action, values = self.order.split()
        self.say(f"status {number} {'running' if action == 'run' else 'stopped'} {values}")


def start_feeding(holder_name):
    clients = {name: Client(name) for name in [holder_name, "shore-2", "blower", "doser"]}
    for name in ["blower", "doser"]:
        clients[name].report()
        clients[name].report()
        clients[holder_name].say(f"set {name} rate 0")
        clients[holder_name].say(f"take {name}")
    for name in ["blower", "doser"]:
        clients[holder_name].say(f"start {name}")
        clients[name].report()
        clients[name].report()
        assert " run " in clients[name].order
    return clients


# Everyone else keeps talking, and keeps the relay sending to the frozen client: the watcher changes
# the board, and the holder changes the blower's orders.
def seconds_until_the_doser_stops(holder_name, frozen_name, last_bytes):
    clients = start_feeding(holder_name)
    frozen = clients.pop(frozen_name)
    for turn in range(1, 1000):
        time.sleep(0.1)
        silence = time.monotonic() - frozen.spoke_at
        if silence > SILENCE_SECONDS / 2:
            frozen.socket.sendall(last_bytes)
            last_bytes = b""
        for name, client in clients.items():
            if name == holder_name:
                client.say(f"set blower rate {turn}", ("ok", "no offline") if frozen_name == "blower" else "ok")
            elif name == "shore-2":
                client.say("request blower" if turn % 2 else "cancel")
            else:
                client.report()
        if " stop " in clients["doser"].order or silence > SILENCE_SECONDS * 3:
            return time.monotonic() - frozen.spoke_at


def check(holder_name, frozen_name, last_bytes):
    relay = start_relay()
    try:
        assert relay.stdout.readline().startswith(b"listening on")
        seconds = seconds_until_the_doser_stops(holder_name, frozen_name, last_bytes)
        assert SILENCE_SECONDS - 0.1 < seconds < SILENCE_SECONDS + 0.9, (frozen_name, last_bytes, seconds)
    finally:
        relay.kill()
        relay.wait()


for holder_name, frozen_name in [("shore-1", "shore-1"), ("barge", "barge"), ("shore-1", "blower")]:
    for last_bytes in [b"", b"half a li"]:
        check(holder_name, frozen_name, last_bytes)
