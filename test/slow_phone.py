#!/usr/bin/env python3
"""slow_phone.py [GUESTS]

Checks what phones of different speeds are sent, when each change moves many songs. This needs real
sockets, since a phone also has to read what the systems at both ends have buffered.
"""
import contextlib
import random
import socket
import sys
import threading
import time

from phones import KEY, PORT, Phone, party
from queue_copy import QueueCopy

GUESTS = int(sys.argv[1]) if sys.argv[1:] else 60
FIXED = 500_000  # The server's system holds about 290 KB for a slow phone, and the phone's 130 KB.
REPLIES = ("ok", "error", "song")  # how the lines that aren't part of an update begin


class Watcher:
    """A host who watches, and reads `speed` bytes a second, or as fast as it can."""

    def __init__(self, speed=None):
        self.socket = socket.socket()

        # A fast phone's large buffer keeps it fast on a busy machine.
        self.socket.setsockopt(socket.SOL_SOCKET, socket.SO_RCVBUF, 64 << 10 if speed else 4 << 20)
        self.socket.connect(("127.0.0.1", PORT))
        self.speed, self.received, self.asked = speed, bytearray(), 0
        self.is_reading = threading.Event()
        self.is_reading.set()
        self.reader = threading.Thread(target=self.read, daemon=True)
        self.reader.start()
        self.ask(f"host {KEY}", "watch")

    def read(self):
        with contextlib.suppress(OSError):
            while self.is_reading.wait() and (data := self.socket.recv(4096 if self.speed else 1 << 20)):
                self.received += data
                if self.speed:
                    time.sleep(len(data) / self.speed)

    def send(self, *requests):
        self.socket.sendall("".join(f"{request}\n" for request in requests).encode())
        self.asked += len(requests)

    def ask(self, *requests):
        """Waits 15 seconds at most for an `ok` to every request so far."""
        self.send(*requests)
        deadline = time.monotonic() + 15
        while (b"\n" + self.received).count(b"\nok") < self.asked:
            assert time.monotonic() < deadline, f"no reply to {requests[-1]}"
            time.sleep(0.05)

    def first_words(self, since):
        return [line.split()[0] for line in self.received[since:].decode().splitlines()]

    def screen(self):
        """Its copy of the queue, as `list` would give it."""
        copy = QueueCopy()
        for line in self.received.decode().splitlines():
            if not line.startswith(REPLIES):
                copy.follow(line)
        return copy.screen()

    def close(self):
        self.socket.shutdown(socket.SHUT_RDWR)
        self.socket.close()


def all_accepted(phone, requests):
    """Sends the requests at once, and returns the words of each reply."""
    replies = [line.split() for line in phone.ask_all(requests)]
    assert all(words[0] == "ok" for words in replies), replies
    return replies


def listed():
    return Phone("127.0.0.1").list()


def fill_queue():
    """Returns each guest's phone, and the id of their first song."""
    rng = random.Random(1)
    phones = [Phone(f"127.0.1.{seat + 1}") for seat in range(GUESTS)]
    for seat, phone in enumerate(phones):
        phone.join(f"g{seat}")
    guests = []
    for phone in phones:
        songs = [f"add {rng.choice([180, 210, 240])} {rng.choice('AB')} | t" for _ in range(50)]
        guests.append((phone, all_accepted(phone, songs)[0][1]))
    return guests


def a_slow_host_can_pause_the_music(guest, song):
    host = Watcher(speed=100_000)
    all_accepted(guest, [f"length {song} {seconds}" for seconds in [240, 180] * 100])
    time.sleep(5)
    host.ask("pause")
    songs, end = listed()
    assert " paused " in end and host.screen() == songs
    host.close()


def whole_size():
    return sum(len(line) for line in listed()[0])


@contextlib.contextmanager
def endless_corrections(guest, song):
    def correct():
        while not done.is_set():
            for seconds in [240, 180]:
                assert guest.ask(f"length {song} {seconds}") == "ok"

    done, thread = threading.Event(), threading.Thread(target=correct)
    thread.start()
    try:
        yield
    finally:
        done.set()
        thread.join()


def no_reply_waits_behind_a_long_history(guest, song):
    """That's so at any speed, however many requests there are, and even if the changes go on."""
    limit = 3 * whole_size() + FIXED
    hosts = [Watcher(speed) for speed in [150_000, 300_000, 600_000]]
    with endless_corrections(guest, song):
        time.sleep(2)
        for host, count in zip(hosts, [1, 30, 30]):
            since = len(host.received)
            host.ask(*["time"] * count)
            read = host.received.rindex(b"\nok") - since
            assert read <= limit, (host.speed, read)
    for host in hosts:
        host.ask("time")
        assert host.screen() == listed()[0]
        host.close()


def a_slow_guest_does_not_wait_behind_their_own_changes(guest, song):
    limit = 4 * whole_size() + FIXED
    phone = Watcher(speed=300_000)
    since = len(phone.received)
    phone.ask(f"resume {guest.token}", *[f"length {song} {seconds}" for seconds in [240, 180] * 45])
    assert len(phone.received) - since <= limit and phone.screen() == listed()[0]
    phone.close()


def a_stalled_phone_is_soon_current_and_answered_in_order(guest, song):
    limit = 4 * whole_size() + FIXED  # One of those queues is the `list` that it asks for.
    host = Watcher(speed=10_000_000)
    host.is_reading.clear()
    since = len(host.received)
    for seconds in [240, 180] * 50:
        assert guest.ask(f"length {song} {seconds}") == "ok"

    host.send("play", "remove 0", "pause", "list", "vote 1", "dance")
    host.is_reading.set()
    host.reader.join(15)
    assert not host.reader.is_alive() and len(host.received) - since <= limit
    songs, end = listed()
    lines = host.received[since:].decode().splitlines()
    answers = [line for line in lines if line.startswith(REPLIES)]
    assert answers[:3] == ["ok", "error no_such_song", "ok"] and answers[3:-3] == songs
    assert answers[-3].split()[2:] == end.split()[2:]
    assert answers[-2:] == ["error not_joined", "error unknown_command"]
    assert host.screen() == songs


def guests_who_act_at_once_leave_no_fast_phone_behind(guests):
    """That includes their own phones, and one that's being slowed for its many requests."""
    idle, busy, *phones = watchers = [Watcher() for _ in range(2 + len(guests))]
    starts = [len(watcher.received) for watcher in watchers]
    for phone, (guest, _) in zip(phones, guests):
        phone.ask(f"resume {guest.token}")
    busy.ask(*["time"] * 100)
    busy.send(*["pause"] * 20)
    for phone, (_, song) in zip(phones, guests):
        phone.send(f"length {song} 1200")
    for watcher in watchers:
        watcher.ask()
    for watcher, since in zip(watchers, starts):
        watcher.ask("time")
        words = [word for word in watcher.first_words(since) if word not in ("move", "ok")]
        assert words == ["length", "end"] * len(guests), words[:20]
        watcher.close()


def a_fast_phone_gets_every_update(guest, song):
    watcher = Watcher()
    since = len(watcher.received)
    for seconds in range(181, 191):
        assert guest.ask(f"length {song} {seconds}") == "ok"
        time.sleep(1)
    watcher.ask("time")
    words = [word for word in watcher.first_words(since) if word != "move"]
    assert words == ["length", "end"] * 10 + ["ok"], words
    assert watcher.screen() == listed()[0]
    watcher.close()


with party("--host-key", KEY):
    guests = fill_queue()
    a_slow_host_can_pause_the_music(*guests[5])

    # The music stays paused from here on, so no song's end adds an update.
    a_fast_phone_gets_every_update(*guests[5])
    no_reply_waits_behind_a_long_history(*guests[5])
    a_slow_guest_does_not_wait_behind_their_own_changes(*guests[5])
    a_stalled_phone_is_soon_current_and_answered_in_order(*guests[5])
    guests_who_act_at_once_leave_no_fast_phone_behind(guests[:20])
