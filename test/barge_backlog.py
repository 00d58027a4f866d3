#!/usr/bin/env python3
"""A barge reports 4096 levers, sends a stop and hangs up, while the relay still has seconds of work
ahead of that stop. The names are short, so that all of it fits in the relay's socket at once."""
import fcntl
import json
import os
import socket
import struct
import subprocess
import termios
import time

PORT = int(os.environ["PORT"])
MACHINES = [f"m{n}" for n in range(256)]
SETTINGS = [f"s{n}" for n in range(16)]
VALUES = " ".join(f"{setting}=5" for setting in SETTINGS)


def start_relay():
    settings = [{"name": name, "min": 0, "max": 9, "tolerance": 0} for name in SETTINGS]
    machines = [{"name": name, "kind": "doser", "pipes": [], "settings": settings} for name in MACHINES]
    with open("site.json", "w") as file:
        json.dump({"purge_seconds": 1, "machines": machines}, file)

    tokens = ",".join(f"{name}:secret-token-of-{name}" for name in ["barge", "shore-1", "shore-2"] + MACHINES)
    options = ["--listen", f"127.0.0.1:{PORT}", "--site", "site.json", "--silence-limit", "10m"]
    return subprocess.Popen(
        [os.environ["PROGRAM"], *options], env={**os.environ, "TOKENS": tokens}, stdout=subprocess.PIPE
    )


def dial(name, lines):
    connection = socket.create_connection(("127.0.0.1", PORT), timeout=30)
    connection.sendall("".join(f"{line}\n" for line in [f"hello {name} secret-token-of-{name}", *lines]).encode())
    return connection


def next_order(machine):
    return next(line.strip() for line in machine if line.startswith("order "))


# Hanging up with bytes still unacknowledged would lose them at this end.
def hang_up_once_sent(connection):
    while struct.unpack("i", fcntl.ioctl(connection, termios.TIOCOUTQ, bytes(4)))[0] > 0:
        time.sleep(0.001)
    connection.close()


def main():
    relay = start_relay()
    try:
        assert relay.stdout.readline().startswith(b"listening on")
        machines = [dial(name, [f"status 0 stopped {VALUES}"]).makefile() for name in MACHINES]
        for machine in machines:
            assert next_order(machine) == f"order 1 stop {VALUES}"

        levers = [f"set {name} {setting} 5" for name in MACHINES for setting in SETTINGS]
        hang_up_once_sent(dial("barge", levers + ["stop all"]))
        for machine in machines:
            assert next_order(machine) == f"order 2 stop {VALUES}"
    finally:
        relay.kill()


main()
