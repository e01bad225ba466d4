#!/usr/bin/env python3
"""slow_phone.py [GUESTS]

Checks what phones of different speeds are sent, when each change moves many songs. This needs real
sockets, since the system's own buffers can hold megabytes.
"""
import contextlib
import random
import socket
import sys
import threading
import time

from phones import PORT, Phone, party

GUESTS = int(sys.argv[1]) if sys.argv[1:] else 60
KEY = "open-sesame-123"


class Watcher:
    """A host who watches, and reads `speed` bytes a second, or as fast as it can."""

    def __init__(self, speed=None):
        self.socket = socket.socket()
        if speed:
            self.socket.setsockopt(socket.SOL_SOCKET, socket.SO_RCVBUF, 64 << 10)
        self.socket.connect(("127.0.0.1", PORT))
        self.speed, self.received, self.asked = speed, bytearray(), 0
        threading.Thread(target=self.read, daemon=True).start()
        self.ask(f"host {KEY}", "watch")

    def read(self):
        with contextlib.suppress(OSError):
            while data := self.socket.recv(4096 if self.speed else 1 << 20):
                self.received += data
                if self.speed:
                    time.sleep(len(data) / self.speed)

    def ask(self, *requests):
        """Waits 15 seconds at most for the replies."""
        self.socket.sendall("".join(f"{request}\n" for request in requests).encode())
        self.asked += len(requests)
        deadline = time.monotonic() + 15
        while (b"\n" + self.received).count(b"\nok") < self.asked:
            assert time.monotonic() < deadline, f"no reply to {requests[-1]}"
            time.sleep(0.05)

    def lines(self, since=0):
        return [line.split(" ", 3) for line in self.received[since:].decode().splitlines()]

    def screen(self):
        """Its copy of the queue, as `list` would give it."""
        for word, *fields in self.lines():
            if word == "clear":
                songs, following, previous = {}, {"0": "0"}, {"0": "0"}
            if word in ("move", "drop"):
                before, after = previous.pop(fields[0]), following.pop(fields[0])
                following[before], previous[after] = after, before
            if word in ("add", "move"):
                song, before = fields[:2]
                after = following[before]
                following[before], following[song] = song, after
                previous[song], previous[after] = before, song
            if word == "add":
                songs[fields[0]] = fields[2].split(" ", 3)
            if word in ("length", "votes"):
                songs[fields[0]][1 if word == "length" else 2] = fields[1]
            if word == "end":
                start = int(fields[1])
        lines, song = [], following["0"]
        while song != "0":
            lines.append(" ".join(["song", song, str(start), *songs[song]]))
            start += int(songs[song][1]) * 1000
            song = following[song]
        return lines

    def close(self):
        self.socket.shutdown(socket.SHUT_RDWR)
        self.socket.close()


def send_all(phone, requests):
    print(*requests, sep="\n", file=phone.lines, flush=True)


def replies(phone, count):
    lines = [phone.lines.readline().split() for _ in range(count)]
    assert all(words[0] == "ok" for words in lines), lines
    return lines


def listed():
    """Returns the songs' lines, and the line that ends them."""
    phone = Phone("127.0.0.1")
    lines = [phone.ask("list")]
    while lines[-1].startswith("song "):
        lines.append(phone.lines.readline().rstrip("\n"))
    return lines[:-1], lines[-1]


def fill_queue():
    """Returns each guest's phone, and the id of their first song."""
    rng = random.Random(1)
    phones = [Phone(f"127.0.1.{seat + 1}") for seat in range(GUESTS)]
    for seat, phone in enumerate(phones):
        phone.join(f"g{seat}")
    guests = []
    for phone in phones:
        send_all(phone, [f"add {rng.choice([180, 210, 240])} {rng.choice('AB')} | t" for _ in range(50)])
        guests.append((phone, replies(phone, 50)[0][1]))
    return guests


def a_slow_host_can_pause_the_music(guest, song):
    host = Watcher(speed=100_000)
    send_all(guest, [f"length {song} {seconds}" for seconds in [240, 180] * 100])
    replies(guest, 200)
    time.sleep(5)
    host.ask("pause")
    songs, end = listed()
    assert " paused " in end and host.screen() == songs
    host.close()


def a_fast_phone_gets_every_update(guest, song):
    watcher = Watcher()
    since = len(watcher.received)
    for seconds in range(181, 191):
        assert guest.ask(f"length {song} {seconds}") == "ok"
        time.sleep(1)
    watcher.ask("time")
    words = [line[0] for line in watcher.lines(since) if line[0] != "move"]
    assert words == ["length", "end"] * 10 + ["ok"], words
    assert watcher.screen() == listed()[0]
    watcher.close()


with party("--host-key", KEY):
    guests = fill_queue()
    a_slow_host_can_pause_the_music(*guests[5])

    # The music stays paused from here on, so no song's end adds an update.
    a_fast_phone_gets_every_update(*guests[5])
