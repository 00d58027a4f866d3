#!/usr/bin/env python3
"""A barge reports 4096 levers, sends a stop and hangs up, while the relay still has seconds of work
ahead of that stop. The names are short, so that all of it fits in the relay's socket at once."""
import fcntl
import struct
import termios
import time

import harness

MACHINES = [f"m{n}" for n in range(256)]
SETTINGS = [f"s{n}" for n in range(16)]
VALUES = " ".join(f"{setting}=5" for setting in SETTINGS)


def next_order(machine):
    return next(line.strip() for line in machine if line.startswith("order "))


# Hanging up with bytes still unacknowledged would lose them at this end.
def hang_up_once_sent(connection):
    while struct.unpack("i", fcntl.ioctl(connection, termios.TIOCOUTQ, bytes(4)))[0] > 0:
        time.sleep(0.001)
    connection.close()


def main():
    settings = [harness.setting(name, 0, 9) for name in SETTINGS]
    site = [harness.machine(name, "doser", [], settings) for name in MACHINES]
    with harness.running_relay(site, purge_seconds=1, silence_limit="10m") as relay:
        machines = [relay.dial(name, [f"status 0 stopped {VALUES}"]).makefile() for name in MACHINES]
        for machine in machines:
            assert next_order(machine) == f"order 1 stop {VALUES}"

        levers = [f"set {name} {setting} 5" for name in MACHINES for setting in SETTINGS]
        hang_up_once_sent(relay.dial("barge", levers + ["stop all"]))
        for machine in machines:
            assert next_order(machine) == f"order 2 stop {VALUES}"


main()
