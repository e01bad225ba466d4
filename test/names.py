#!/usr/bin/env python3
"""Checks who may join under which name. A scene has only one address, so this uses real sockets."""
import subprocess
import time

from phones import COMMAND, Phone, party

HERE, THERE = "127.0.0.2", "127.0.0.3"


def an_address_has_three_names():
    with party():
        phone, other = Phone(HERE), Phone(THERE)
        for name in "abc":
            phone.join(name)
            assert phone.ask("leave") == "ok"
        assert phone.ask("join d") == "error too_many_names"
        phone.join("B")
        other.join("d")
        assert other.ask("leave") == "ok"
        assert Phone(HERE).ask("join d") == "error too_many_names"


def only_an_accepted_join_counts():
    with party("--names-per-address", "1"):
        token = Phone(HERE).join("ann")
        first, second = Phone(THERE), Phone(THERE)
        assert first.ask("join ann") == "error name_taken"
        first.join("bob")
        assert first.ask("join cat") == "error already_joined"
        assert second.ask("join ann") == "error name_taken"
        assert second.ask("join two words") == "error bad_name"
        assert second.ask("join cat") == "error too_many_names"
        assert second.ask(f"resume {token}") == "ok ann"
        assert second.ask("leave") == "ok"
        assert second.ask("join ann") == "error too_many_names"


def the_limit_is_a_whole_number_from_one_up():
    for limit in ["0", "x", "-1", "1.5", ""]:
        run = subprocess.run([*COMMAND, "--names-per-address", limit], capture_output=True, timeout=30)
        assert run.returncode == 2, limit
    with party("--names-per-address", "200"):
        for seat in range(200):
            Phone(HERE).join(f"guest{seat}")
        assert Phone(HERE).ask("join late") == "error party_full"


def a_name_is_taken_until_its_songs_have_ended():
    with party():
        ann, stranger = Phone(HERE), Phone(THERE)
        ann.join("ann")
        assert ann.ask("add 3 A | a1") == "ok 1"
        assert ann.ask("add 3 B | a2") == "ok 2"
        assert ann.ask("leave") == "ok"
        for ids in [[1, 2], [2]]:
            assert ann.ask("join ann") == "error name_taken"
            assert stranger.ask("join ann") == "error name_taken"
            assert stranger.ids() == ids
            deadline = time.monotonic() + 30
            while stranger.ids() == ids:
                assert time.monotonic() < deadline
                time.sleep(0.1)
        stranger.join("ann")


an_address_has_three_names()
only_an_accepted_join_counts()
the_limit_is_a_whole_number_from_one_up()
a_name_is_taken_until_its_songs_have_ended()
