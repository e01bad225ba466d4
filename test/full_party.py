#!/usr/bin/env python3
"""full_party.py [BUSY_GUESTS [one-artist]]

Runs a party through the built server with every seat taken. The busy guests fill their quotas, with
the longest titles. Then it tries each command, and checks every copy of the queue against `list`.

With `one-artist`, every song has the same artist and length, which is the most work to order.
"""
import asyncio
import random
import signal
import sys
import time

from phones import PORT, party
from queue_copy import QueueCopy

GUESTS, SONGS_EACH = 200, 50
LONGEST_KEY = "k" * 64
BUSY_GUESTS = int(sys.argv[1]) if sys.argv[1:] else 60
ONE_ARTIST = sys.argv[2:] == ["one-artist"]


class AsyncPhone:
    """A connection that keeps its copy of the queue current while the others act."""

    async def connect(self):
        self.reader, self.writer = await asyncio.open_connection("127.0.0.1", PORT)
        self.replies, self.copy = asyncio.Queue(), QueueCopy()
        self.listener = asyncio.create_task(self.listen())
        return self

    async def listen(self):
        async for received in self.reader:
            line = received.decode().rstrip("\n")
            word, _, rest = line.partition(" ")
            if word in ("ok", "error", "bye"):
                self.replies.put_nowait((word, rest))
            elif word == "song":
                self.listed.append(line)
            else:
                self.copy.follow(line)

    async def ask(self, request, expected="ok"):
        self.listed = []
        self.writer.write(request.encode() + b"\n")
        word, rest = await self.replies.get()
        assert word == expected, (request[:20], word, rest)
        return rest


def new_song(rng):
    # No song is short enough to end during the test.
    seconds, artist = (1200, 0) if ONE_ARTIST else (rng.randint(900, 1200), rng.randrange(300))
    return f"add {seconds} {artist:a>256} | {'t' * 256}"


async def timed(name, request):
    start = time.monotonic()
    await request
    print(f"{name}: {(time.monotonic() - start) * 1000:.0f} ms")


async def hanging_up_is_cheap(server, guest, token):
    """Whether 300 phones that hang up together hold a guest up for less time than 80 votes take."""
    phones = [await AsyncPhone().connect() for _ in range(300)]
    for phone in phones:
        await phone.ask(f"resume {token}")
    start = time.monotonic()
    for phone in phones[:40]:
        await phone.ask(f"vote {guest.ids[-1]}")
        await phone.ask(f"unvote {guest.ids[-1]}")
    voting = time.monotonic() - start

    server.send_signal(signal.SIGSTOP)  # so that it finds them all gone at once
    for phone in phones:
        phone.writer.close()
        await phone.writer.wait_closed()
    start = time.monotonic()
    server.send_signal(signal.SIGCONT)
    for _ in range(3):
        await guest.ask("time")
    stall = time.monotonic() - start
    print(f"80 votes: {voting * 1000:.0f} ms, 300 hanging up: {stall * 1000:.0f} ms")
    return stall < voting


async def try_every_request(server):
    rng = random.Random(1)
    watchers = [await AsyncPhone().connect()]
    await watchers[0].ask("watch")
    guests = [await AsyncPhone().connect() for _ in range(GUESTS)]
    tokens = [await guest.ask(f"join {seat:g>64}") for seat, guest in enumerate(guests)]
    assert await watchers[0].ask("join late", "error") == "party_full"
    busy = guests[:BUSY_GUESTS]

    async def fill(guest):
        guest.ids = [await guest.ask(new_song(rng)) for _ in range(SONGS_EACH)]

    await timed("filling the queue", asyncio.gather(*map(fill, busy)))
    assert await guests[0].ask(new_song(rng), "error") == "too_many_songs"

    # A second or third try allows for a busy machine.
    for seat in range(3):
        if await hanging_up_is_cheap(server, guests[seat], tokens[seat]):
            break
    else:
        raise AssertionError("phones that hang up together stall the party")

    watchers += [await AsyncPhone().connect() for _ in range(2)]
    await timed("watch", watchers[1].ask("watch"))
    assert len(watchers[1].copy.screen()) == BUSY_GUESTS * SONGS_EACH
    await timed("vote", guests[1].ask(f"vote {guests[2].ids[-1]}"))
    votes = [guest.ask(f"vote {rng.choice(rng.choice(busy).ids)}") for guest in guests]
    await timed("everyone voting", asyncio.gather(*votes))
    await timed("unvote", guests[1].ask(f"unvote {guests[2].ids[-1]}"))
    await timed("length", guests[2].ask(f"length {guests[2].ids[1]} 600"))
    lengths = [guest.ask(f"length {guest.ids[2]} {rng.randint(600, 899)}") for guest in busy]
    await timed("everyone correcting", asyncio.gather(*lengths))
    await timed("withdraw", guests[0].ask(f"withdraw {guests[0].ids[0]}"))
    await timed("add", guests[0].ask(new_song(rng)))
    await timed("resume", watchers[2].ask(f"resume {tokens[BUSY_GUESTS - 1]}"))
    await timed("leave", watchers[2].ask("leave"))
    await watchers[2].ask("watch")

    # The guest whose song is playing is the most work to ban.
    host = await AsyncPhone().connect()
    await host.ask(f"host {LONGEST_KEY}")
    await timed("pause", host.ask("pause"))
    await timed("remove", host.ask(f"remove {guests[3].ids[-1]}"))
    await guests[3].ask(new_song(rng))
    await host.ask("list")
    assert len(host.listed) == (BUSY_GUESTS - 1) * SONGS_EACH
    playing = host.listed[0].split()[3]
    await timed("ban", host.ask(f"ban {playing}"))
    await timed("unban", host.ask(f"unban {playing}"))
    await timed("play", host.ask("play"))

    await timed("list", guests[0].ask("list"))
    assert len(guests[0].listed) == (BUSY_GUESTS - 2) * SONGS_EACH
    for watcher in watchers:
        await watcher.ask("time")
        assert watcher.copy.screen() == guests[0].listed
    for phone in watchers + guests + [host]:
        phone.writer.close()


with party("--names-per-address", str(GUESTS), "--host-key", LONGEST_KEY) as server:
    asyncio.run(asyncio.wait_for(try_every_request(server), 600))
    server.terminate()
    assert server.wait(10) == 0
