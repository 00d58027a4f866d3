#!/usr/bin/env python3
"""A client's program freezes, while its system goes on accepting what the relay sends. This needs
real sockets, since the simulated ones don't acknowledge anything."""
import time

import harness

SILENCE_SECONDS = 2
SITE = [harness.machine(kind, kind, ["north"], [harness.setting("rate", 0, 1000)]) for kind in ["doser", "blower"]]


class Client:
    def __init__(self, relay, name):
        self.spoke_at = time.monotonic()
        self.socket = relay.dial(name)
        self.lines = self.socket.makefile()
        self.order = "order 0 stop rate=0"
        self.read_reply("hello", "ok")

    def say(self, line, replies=("ok",)):
        self.spoke_at = time.monotonic()
        self.socket.sendall(harness.encode([line]))
        self.read_reply(line, replies)

    def read_reply(self, line, replies):
        while not (answer := self.lines.readline()).startswith(replies):
            assert answer and not answer.startswith(("no", "bye")), (line, answer)
            if answer.startswith("order"):
                self.order = answer.strip()

    def report(self):
        _, number, action, values = self.order.split()
        self.say(f"status {number} {'running' if action == 'run' else 'stopped'} {values}")


def start_feeding(relay, holder_name):
    clients = {name: Client(relay, name) for name in [holder_name, "shore-2", "blower", "doser"]}
    for name in ["blower", "doser"]:
        clients[name].report()
        clients[name].report()
        clients[holder_name].say(f"set {name} rate 0")
        clients[holder_name].say(f"take {name}")
    for name in ["blower", "doser"]:
        clients[holder_name].say(f"start {name}")
        clients[name].report()
        clients[name].report()
        assert " run " in clients[name].order
    return clients


# Everyone else keeps talking, and keeps the relay sending to the frozen client: the watcher changes
# the board, and the holder changes the blower's orders.
def seconds_until_the_doser_stops(relay, holder_name, frozen_name, last_bytes):
    clients = start_feeding(relay, holder_name)
    frozen = clients.pop(frozen_name)
    for turn in range(1, 1000):
        time.sleep(0.1)
        silence = time.monotonic() - frozen.spoke_at
        if silence > SILENCE_SECONDS / 2:
            frozen.socket.sendall(last_bytes)
            last_bytes = b""
        for name, client in clients.items():
            if name == holder_name:
                client.say(f"set blower rate {turn}", ("ok", "no offline") if frozen_name == "blower" else "ok")
            elif name == "shore-2":
                client.say("request blower" if turn % 2 else "cancel")
            else:
                client.report()
        if " stop " in clients["doser"].order or silence > SILENCE_SECONDS * 3:
            return time.monotonic() - frozen.spoke_at


def check(holder_name, frozen_name, last_bytes):
    with harness.running_relay(SITE, purge_seconds=1, silence_limit=f"{SILENCE_SECONDS}s") as relay:
        seconds = seconds_until_the_doser_stops(relay, holder_name, frozen_name, last_bytes)
        assert SILENCE_SECONDS - 0.1 < seconds < SILENCE_SECONDS + 0.9, (frozen_name, last_bytes, seconds)


for holder_name, frozen_name in [("shore-1", "shore-1"), ("barge", "barge"), ("shore-1", "blower")]:
    for last_bytes in [b"", b"half a li"]:
        check(holder_name, frozen_name, last_bytes)
