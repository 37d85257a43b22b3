#!/usr/bin/env python3
"""Turns end on time by the real clock, on a server that's busy and whose clients try to stall it.

This takes over five minutes. After `stet build`, run: PROGRAM=tmp/main PORT=9000 slow/turns.py
"""
import asyncio
import pathlib
import sys
import time

sys.path.insert(0, str(pathlib.Path(__file__).resolve().parents[1] / "test"))
from harness import narrow_socket, running_server

TOWNS = 500  # With two players each, they need about a GB's share of connections.
SLACK = 1.0  # seconds
WARNING = b"One minute left for your turn.\n"
GOODBYE = b"You ran out of time. Goodbye.\n"


async def join(name, town):
    reader, writer = await asyncio.open_connection(sock=narrow_socket(4096), limit=2048)
    writer.write(f"join {name} {town}\n".encode())
    await reader.readuntil(b"Here now: ")
    return reader, writer


async def silent(reader, _writer, began):
    await reader.readuntil(WARNING)
    assert 0 <= time.monotonic() - began - 240 < SLACK
    assert await reader.read() == GOODBYE


async def never_stops_looking(reader, writer, _began):
    async def flood():
        while True:
            writer.write(b"look\n" * 100)
            await writer.drain()
            await asyncio.sleep(0)

    flooding = asyncio.create_task(flood())
    tail, warnings = b"", 0
    while not tail.endswith(GOODBYE):
        more = await reader.read(1 << 16)
        assert more, f"the server hung up after: {tail}"
        warnings += (tail + more).count(WARNING) - tail.count(WARNING)
        tail = (tail + more)[-100:]
    flooding.cancel()
    assert warnings == 1


async def stops_reading(reader, writer, _began):
    """The server is still waiting to write when the time is up, with her move not yet read."""
    await asyncio.sleep(270)
    writer.write(b"help\n" * 10_000 + b"register G\n")
    await asyncio.sleep(35)
    heard = await reader.read()
    assert heard.endswith(GOODBYE) and heard.count(b"see this again") < 10_000


async def play(town, delay, stall):
    """Returns how late the turn ended."""
    await asyncio.sleep(delay)
    ann, ann_writer = await join("ann", town)
    bob, bob_writer = await join("bob", town)
    began = time.monotonic()
    ann_writer.write(b"start\n")
    stalling = asyncio.create_task(stall(ann, ann_writer, began))

    await bob.readuntil(b"Waiting for ann.\n")
    assert await bob.readline() == b"ann ran out of time.\n"
    lateness = time.monotonic() - began - 300
    assert 0 <= lateness < SLACK, lateness
    await bob.readuntil(b"bob wins!")

    _, newcomer = await join("ann", town)
    await stalling
    for writer in [ann_writer, bob_writer, newcomer]:
        writer.close()
    return lateness


async def play_all():
    stalls = [never_stops_looking, stops_reading] + [silent] * (TOWNS - 2)
    games = [play(f"town{i}", 10 * i / TOWNS, stall) for i, stall in enumerate(stalls)]
    lateness = await asyncio.wait_for(asyncio.gather(*games), 360)
    print(f"{TOWNS} turns ended, at most {max(lateness) * 1000:.0f} ms late")


with running_server(seed=7):
    asyncio.run(play_all())
