#!/usr/bin/env python3
"""One client is on a slow link, which reads 960 bytes a second, with a 2 KB receive buffer and
536-byte segments. This needs real sockets, since what matters is how much the system has queued.
The cases run side by side, each with its own relay and the default silence limit."""
import asyncio
import contextlib
import itertools
import socket
import time

import harness
from harness import DESKS

MACHINES = {
    "doser-1": ("doser", "north", "rate", 200),
    "blower-1": ("blower", "north", "speed", 60),
    "selector": ("selector", "north", "pen", 3),
    "blower-3": ("blower", "nursery", "speed", 60),
}
SITE = [
    harness.machine(name, kind, [pipe], [harness.setting(setting, 0, 500)])
    for name, (kind, pipe, setting, _) in MACHINES.items()
]


class Client:
    """It sends a heartbeat each second, and if it's a machine, confirms each order as it reads it."""

    def __init__(self, relay, name, is_slow):
        self.name, self.is_slow = name, is_slow
        self.socket = relay.dial(name, receive_buffer=2048, segment_size=536) if is_slow else relay.dial(name)
        self.socket.setsockopt(socket.IPPROTO_TCP, socket.TCP_NODELAY, 1)
        self.socket.setblocking(False)
        self.has_hung_up = False
        self.shown = {}
        self.sent = 1  # the hello
        self.asked = self.answered = 0
        self.has_read, self.may_read = asyncio.Event(), asyncio.Event()
        self.may_read.set()
        self.heartbeat = "ping" if name in DESKS else "status 0 stopped {2}={3}".format(*MACHINES[name])

    def send(self, *lines):
        self.socket.sendall(harness.encode(lines))
        self.sent += len(lines)

    async def beat(self):
        while not self.has_hung_up:
            self.send(self.heartbeat)
            await asyncio.sleep(1)

    async def read(self):
        unfinished = b""
        while await self.may_read.wait():
            data = await asyncio.get_running_loop().sock_recv(self.socket, 96 if self.is_slow else 1 << 16)
            if not data:
                assert self.has_hung_up, f"{self.name} was dropped"
                return
            *lines, unfinished = (unfinished + data).split(b"\n")
            for line in lines:
                self.hear(line.decode())
            self.has_read.set()
            await asyncio.sleep(len(data) / 960 if self.is_slow else 0)

    def hear(self, line):
        assert not line.startswith(("no", "bye")), (self.name, line)
        if line.startswith("ok"):
            self.answered += 1
            if self.answered == self.asked:
                self.shown_at_last_reply = dict(self.shown)
        elif line.startswith("machine"):
            self.shown[line.split()[1]] = line.split()
        elif line.startswith("order"):
            _, number, action, value = line.split()
            self.heartbeat = f"status {number} {'running' if action == 'run' else 'stopped'} {value}"
            self.send(self.heartbeat)

    async def until(self, condition):
        while not condition():
            self.has_read.clear()
            await self.has_read.wait()

    async def ask(self, line, then_hangs_up=False):
        self.send(line)
        if then_hangs_up:
            self.has_hung_up = True
            self.socket.shutdown(socket.SHUT_WR)
        self.asked = self.sent
        await self.until(lambda: self.answered >= self.asked)

    async def until_shown(self, name, word):
        await self.until(lambda: word in self.shown.get(name, []))


async def within(seconds, what, work):
    began = time.monotonic()
    try:
        await asyncio.wait_for(work, seconds)
    except asyncio.TimeoutError:
        raise AssertionError(f"{what} took over {seconds}s") from None
    print(f"{what}: {time.monotonic() - began:.2f}s", flush=True)


@contextlib.asynccontextmanager
async def feeding_north(slow_name):
    with harness.running_relay(SITE, purge_seconds=10) as relay:
        async with asyncio.TaskGroup() as group:
            clients = {name: Client(relay, name, name == slow_name) for name in [*DESKS, *MACHINES]}
            tasks = [group.create_task(work) for client in clients.values() for work in [client.read(), client.beat()]]
            shore = clients["shore-1"]
            for name, (_, _, setting, value) in MACHINES.items():
                await shore.until_shown(name, "steady")
                await shore.ask(f"set {name} {setting} {value}")
                await shore.ask(f"take {name}")
            for name in ["selector", "blower-1", "doser-1"]:
                await shore.ask(f"start {name}")
                await shore.until_shown(name, "steady")
            yield clients
            for task in tasks:
                task.cancel()


async def move_the_lever(shore, seconds, pause):
    began = time.monotonic()
    for turn in itertools.count(1):
        await shore.ask(f"set doser-1 rate {200 + turn % 100}")
        await asyncio.sleep(began + turn * pause - time.monotonic())
        if time.monotonic() > began + seconds:
            return


async def stop_a_slow_doser():
    async with feeding_north("doser-1") as clients:
        doser = clients["doser-1"]
        await move_the_lever(clients["shore-1"], 10, pause=0)
        await clients["barge"].ask("stop all")
        await within(1, "a slow doser's stop", doser.until(lambda: " stopped " in doser.heartbeat))


async def watch_from_a_slow_barge(seconds):
    async with feeding_north("barge") as clients:
        barge = clients["barge"]
        await move_the_lever(clients["shore-1"], seconds, pause=0.02)
        await clients["shore-1"].ask("start blower-3")
        await within(5, f"news after {seconds}s", barge.until_shown("blower-3", "running"))
        await within(5, f"a stop's reply after {seconds}s", barge.ask("stop all"))
        assert barge.shown_at_last_reply["doser-1"][5] == "locked"


# Whoever keeps changing what a slow desk is shown, and however fast, the desk is soon up to date.
async def watch_a_flood(watcher, sender, line_for):
    async with feeding_north(watcher) as clients:
        began = time.monotonic()
        for turn in itertools.count():
            if sender == watcher:
                clients[sender].send(line_for(turn))
                await asyncio.sleep(0.01)
            else:
                await clients[sender].ask(line_for(turn))
            if time.monotonic() > began + 4:
                break
        await clients["barge"].ask("stop blower-3")
        await within(5, f"news after {sender}'s flood", clients[watcher].until_shown("blower-3", "locked"))


FLOODS = [
    ("shore-2", "shore-1", lambda turn: f"set doser-1 rate {200 + turn % 100}"),
    ("shore-1", "shore-1", lambda turn: f"set doser-1 rate {200 + turn % 100}"),
    ("shore-1", "shore-2", lambda turn: ["request doser-1", "cancel"][turn % 2]),
    ("shore-1", "doser-1", lambda turn: f"status 2 running rate={200 + turn % 100}"),
]


# Neither a pause that's longer than the silence limit nor 75 KB of replies costs it its connection.
async def fall_far_behind():
    async with feeding_north("barge") as clients:
        barge = clients["barge"]
        barge.may_read.clear()
        await move_the_lever(clients["shore-1"], 7, pause=0.02)
        for _ in range(250):
            barge.send(*["ping"] * 100)
            await asyncio.sleep(0.01)
        barge.is_slow = False
        barge.may_read.set()
        await barge.ask("stop all")
        assert barge.shown_at_last_reply["doser-1"][5] == "locked"


async def hang_up_while_behind():
    async with feeding_north("barge") as clients:
        barge = clients["barge"]
        await move_the_lever(clients["shore-1"], 2, pause=0.02)
        await barge.ask("stop all", then_hangs_up=True)
        assert barge.shown_at_last_reply["doser-1"][5] == "locked"


async def hold_a_machine_while_reading_nothing():
    async with feeding_north(slow_name=None) as clients:
        barge, shore, blower = clients["barge"], clients["shore-2"], clients["blower-3"]
        await clients["shore-1"].ask("start blower-3")
        await clients["shore-1"].until_shown("blower-3", "steady")
        await shore.ask("set blower-3 speed 60")
        await shore.ask("take blower-3")
        shore.may_read.clear()
        await asyncio.sleep(30)
        assert barge.shown["blower-3"] == "machine blower-3 shore-2 running steady free speed=60".split()
        await barge.ask("stop blower-3")
        has_stopped = blower.until(lambda: blower.heartbeat == "status 3 stopped speed=60")
        await within(1, "a stop, whose holder reads nothing", has_stopped)


async def main():
    cases = [
        stop_a_slow_doser(),
        watch_from_a_slow_barge(10),
        watch_from_a_slow_barge(30),
        *(watch_a_flood(*flood) for flood in FLOODS),
        fall_far_behind(),
        hang_up_while_behind(),
        hold_a_machine_while_reading_nothing(),
    ]
    await asyncio.wait_for(asyncio.gather(*cases), 120)


asyncio.run(main())
