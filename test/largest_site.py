#!/usr/bin/env python3
"""Runs the built relay on real sockets, with the largest site that it allows: 256 machines with
16 settings each, all on one running pipe, and every name and number as long as it can be."""
import asyncio
import time

import harness

MACHINES = [f"m{n:031}" for n in range(256)]
SETTINGS = [f"s{n:031}" for n in range(16)]
KINDS = ["doser", "blower", "selector"]
LOWEST = -1_000_000_000

running = set()
values = {name: " ".join(f"{setting}={LOWEST}" for setting in SETTINGS) for name in MACHINES}
stopped_stages = []
writers = {}
confirmed = {}


def kind_of(name):
    return KINDS[MACHINES.index(name) % 3]


# A doser needs a blower on each of its pipes, so it has those of the next blower, or the last.
def pipes_of(n):
    owner = min(n + 1, 253) if KINDS[n % 3] == "doser" else n
    return [f"p{owner:015}-{pipe:015}" for pipe in range(15)] + ["manifold"]


def site():
    settings = [harness.setting(name, LOWEST, -LOWEST, tolerance=2) for name in SETTINGS]
    with_floors = [{**setting, "floor": LOWEST} for setting in settings]
    return [
        harness.machine(name, kind_of(name), pipes_of(n), with_floors if kind_of(name) == "blower" else settings)
        for n, name in enumerate(MACHINES)
    ]


async def play_machine(relay, name):
    reader, writer = await asyncio.open_connection(sock=relay.dial(name, [f"status 0 stopped {values[name]}"]))
    writers[name] = writer
    async for line in reader:
        if not line.startswith(b"order "):
            continue
        _, number, action, values[name] = line.decode().strip().split(" ", 3)
        confirmed[name] = number
        if action == "run":
            running.add(name)
        elif name in running:
            running.remove(name)
            stopped_stages.append(MACHINES.index(name) % 3)
        motion = "running" if name in running else "stopped"
        writer.write(f"status {number} {motion} {values[name]}\n".encode())
    writer.close()


class Desk:
    async def dial(self, relay, name):
        self.reader, self.writer = await asyncio.open_connection(sock=relay.dial(name))
        self.holders = {}
        self.links = {}
        self.advice = {}
        self.pipes = {}
        assert await self.reply() == "ok"
        return self

    async def reply(self):
        while True:
            words = (await self.reader.readline()).decode().split()
            if words[0] == "machine":
                self.holders[words[1]] = words[2]
                self.links[words[1]] = words[4]
            elif words[0] == "guide":
                self.advice[words[1], words[2]] = words[3]
            elif words[0] == "pipe":
                self.pipes[words[1]] = " ".join(words[2:])
            elif words[0] in ("ok", "no", "bye"):
                return " ".join(words)

    async def expect(self, reply, lines):
        self.writer.write(harness.encode(lines))
        for line in lines:
            actual = await self.reply()
            assert actual == reply, (line, actual)

    async def move_every_lever(self, value, reply="ok noted"):
        lines = [f"set {name} {setting} {value}" for name in MACHINES for setting in SETTINGS]
        await self.expect(reply, lines)

    async def until_steady(self):
        await self.expect("ok", ["ping"])
        while set(self.links.values()) != {"steady"}:
            await asyncio.sleep(0.01)
            await self.expect("ok", ["ping"])

    async def start_everything(self):
        await self.until_steady()
        for kind in reversed(KINDS):
            await self.expect("ok", [f"start {name}" for name in MACHINES if kind_of(name) == kind])
            await self.until_steady()
        assert len(running) == len(MACHINES)


async def timed(label, work):
    began = time.monotonic()
    await work
    print(f"{label}: {time.monotonic() - began:.3f}s", flush=True)


async def until_stopped(kinds=KINDS):
    deadline = time.monotonic() + 20
    while any(kind_of(name) in kinds for name in running):
        assert time.monotonic() < deadline, f"{len(running)} machines are still running"
        await asyncio.sleep(0.001)


async def release_and_take_back(holder):
    releases = [f"release {name}" for name in MACHINES]
    for label, lines in [("256 releases", releases), ("release all", ["release all"])]:
        await timed(label, holder.expect("ok", lines))
        assert set(holder.holders.values()) == {"nobody"}
        await holder.expect("ok", [f"take {name}" for name in MACHINES])

    # The last selector makes the manifold run, so none of them can be released.
    await holder.expect("ok", [f"start {MACHINES[254]}"])
    await holder.expect("no moving", [releases.pop(254)])
    await holder.expect("no shared-pipe", releases)
    await timed("release all, on a running pipe", holder.expect("ok", ["release all"]))
    assert set(holder.holders.values()) == {"shore-1"}


async def hand_over(first, second):
    await first.until_steady()
    await timed("4096 levers", first.move_every_lever(LOWEST))
    await first.expect("ok", [f"take {name}" for name in MACHINES])
    await release_and_take_back(first)
    await timed("start", first.start_everything())

    await second.expect("ok", [f"request {MACHINES[0]}"])
    await second.expect("no unmatched", [f"take {MACHINES[0]}"])
    await timed("4096 guided levers", second.move_every_lever(LOWEST + 2))
    await timed("handover", second.expect("ok", [f"take {MACHINES[0]}"]))
    await second.until_steady()
    assert all(text.count(f"={LOWEST}") == len(SETTINGS) for text in values.values())
    assert len(running) == len(MACHINES)


async def guide_the_holder_back(holder):
    for value, reply, advice in [
        (0.5, "no bad-line", "report"),
        (LOWEST + 3, "no unmatched", "lower"),
        (LOWEST, "ok", "matched"),
    ]:
        await timed(f"4096 held levers, {advice}", holder.move_every_lever(value, reply))
        assert list(holder.advice.values()) == [advice] * 4096
    assert all(text.count(f"={LOWEST}") == len(SETTINGS) for text in values.values())


async def stop_from_a_barge_that_reads_nothing(relay, holder):
    # With small segments, the system buffers much less than the board that the relay sends.
    with relay.dial("barge", receive_buffer=1024, segment_size=256) as barge:
        selectors = [name for name in MACHINES if kind_of(name) == "selector"]
        await holder.expect("no loaded", [f"set {name} {SETTINGS[0]} 0" for name in selectors])
        for value in range(8):
            await holder.expect("ok", [f"set {name} {SETTINGS[0]} {value}" for name in MACHINES if name not in selectors])
        barge.sendall(b"stop all\n")
        await timed("stop from a backed-up barge", until_stopped())


async def flood_until_locked(holder):
    flood = [f"set {MACHINES[0]} {SETTINGS[0]} {value}\n" for value in range(2000)]
    holder.writer.write("".join(flood).encode())
    replies = [await holder.reply() for _ in flood]
    obeyed = replies.count("ok")
    assert replies == ["ok"] * obeyed + ["no locked"] * (len(flood) - obeyed)


async def stop_from_a_barge_that_hangs_up(relay, holder):
    barge = await Desk().dial(relay, "barge")
    await barge.expect("ok", ["unlock all"])
    await holder.start_everything()
    flooding = asyncio.create_task(flood_until_locked(holder))
    await asyncio.sleep(0.01)
    relay.dial("barge", ["ping"] * 50 + ["stop all"]).close()
    await timed("stop from a barge that hangs up, in a flood", until_stopped())
    await flooding


async def clear_the_pipes_by_hand(relay, holder):
    await holder.until_steady()
    barge = await Desk().dial(relay, "barge")
    assert list(barge.pipes) == list(dict.fromkeys(pipe for n in range(256) for pipe in pipes_of(n)))
    dosed = {pipe for n in range(0, 256, 3) for pipe in pipes_of(n)}
    assert {pipe for pipe, state in barge.pipes.items() if state == "still loaded"} == dosed
    await timed(f"{len(barge.pipes)} pipes cleared", barge.expect("ok", [f"cleared {pipe}" for pipe in barge.pipes]))
    assert set(barge.pipes.values()) == {"still clear"}
    await barge.expect("ok", ["unlock all"])


async def finish_a_meal(holder, line):
    await holder.start_everything()
    assert holder.pipes["manifold"] == "air loaded"
    stopped_stages.clear()
    await holder.expect("ok", [line])
    await timed(line, until_stopped())
    assert stopped_stages == sorted(stopped_stages)
    await holder.until_steady()
    assert set(holder.pipes.values()) == {"still clear"}


async def turn_a_selector(holder):
    await holder.start_everything()
    name = MACHINES[254]
    turned = " ".join(f"{setting}={-LOWEST}" for setting in SETTINGS)
    writers[name].write(f"status {confirmed[name]} running {turned}\n".encode())
    await timed("a selector turns", until_stopped(["doser"]))
    await holder.until_steady()
    assert running == {name for name in MACHINES if kind_of(name) != "doser"}


async def start_alone_with_a_bad_status(watcher):
    await watcher.until_steady()
    writers[MACHINES[0]].write(f"status -1 running {values[MACHINES[0]]}\n".encode())
    while watcher.links[MACHINES[0]] != "offline":
        await watcher.expect("ok", ["ping"])
    assert watcher.pipes["manifold"] == "still loaded"


async def lose_the_holder(relay, holder):
    barge = await Desk().dial(relay, "barge")
    await barge.expect("ok", ["unlock all"])
    await holder.start_everything()
    stopped_stages.clear()
    holder.writer.close()
    await timed("ordered stop", until_stopped())
    assert stopped_stages == sorted(stopped_stages)


async def play(relay):
    machines = [asyncio.create_task(play_machine(relay, name)) for name in MACHINES]
    first, second = await Desk().dial(relay, "shore-1"), await Desk().dial(relay, "shore-2")
    await hand_over(first, second)
    await guide_the_holder_back(second)
    await stop_from_a_barge_that_reads_nothing(relay, second)
    await stop_from_a_barge_that_hangs_up(relay, second)
    await clear_the_pipes_by_hand(relay, second)
    for line in [f"finish {MACHINES[0]}", "finish all"]:
        await finish_a_meal(second, line)
    await turn_a_selector(second)
    await lose_the_holder(relay, second)
    await start_alone_with_a_bad_status(first)
    relay.process.terminate()
    await asyncio.gather(*machines)


def main():
    with harness.running_relay(site(), purge_seconds=1, silence_limit="10m") as relay:
        asyncio.run(asyncio.wait_for(play(relay), 240))
        assert relay.process.wait(10) == 0


main()
