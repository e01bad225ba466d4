#!/usr/bin/env python3
"""Checks the host's key, and the addresses that a ban bars, on the built server."""
import subprocess

from phones import COMMAND, KEY, Phone, party


def a_key_is_12_to_64_printable_characters():
    for key in ["", "short", "k" * 11, "k" * 65, "open sesame 123", "open-sesame\t", "open-sesame\x7f", "öpen-sesame-123"]:
        run = subprocess.run([*COMMAND, "--host-key", key], capture_output=True, timeout=30)
        assert run.returncode == 2, key
        assert not key or key.encode() not in run.stdout + run.stderr, key

    # Some of these look like an option, or like the start of a web request.
    for key in ["!" * 12, "~" * 64, "--open-sesame", "-open-sesame", "/open/sesame", "http://open/sesame"]:
        with party("--host-key", key):
            assert Phone("127.0.0.1").ask(f"host {key}") == "ok", key


def a_ban_bars_each_address_that_joined_under_the_name():
    shared, elsewhere = "127.0.0.2", "127.0.0.9"
    with party("--host-key", KEY):
        host, dan = Phone("127.0.0.1"), Phone(shared)
        assert host.ask(f"host {KEY}") == "ok"
        for name, address in [("ann", shared), ("bob", "127.0.0.3"), ("cat", "127.0.0.4")]:
            Phone(address).join(name)
        token = dan.join("dan")
        assert host.ask("ban ann") == "ok"
        for name, address in [("ann", elsewhere), ("eve", shared), ("bob", shared)]:
            assert Phone(address).ask(f"join {name}") == "error banned"
        Phone(elsewhere).join("eve")

        assert Phone(shared).ask("join a b") == "error bad_name"
        assert Phone(shared).ask("watch") == "clear"
        assert dan.ask("join ann") == "error already_joined"
        assert dan.ask("add 100 D | d1") == "ok 1"
        assert Phone(shared).ask(f"resume {token}") == "ok dan"

        assert host.ask("ban dan") == "ok"
        assert host.ask("unban ann") == "ok"
        assert Phone(shared).ask("join ann") == "error banned"
        assert host.ask("unban dan") == "ok"
        Phone(shared).join("ann")


def a_ban_does_not_bar_an_address_that_only_resumed():
    first, second = "127.0.0.2", "127.0.0.3"
    with party("--host-key", KEY):
        host = Phone("127.0.0.1")
        assert host.ask(f"host {KEY}") == "ok"
        token = Phone(first).join("ann")
        assert Phone(second).ask(f"resume {token}") == "ok ann"
        assert host.ask("ban ann") == "ok"
        assert Phone(first).ask("join eve") == "error banned"
        Phone(second).join("eve")


def a_name_is_taken_and_banned_in_turkish_capitals():
    with party("--host-key", KEY):
        host = Phone("127.0.0.1")
        assert host.ask(f"host {KEY}") == "ok"
        Phone("127.0.0.2").join("ipek")
        Phone("127.0.0.3").join("Işık")
        for name in ["\u0130pek", "I\u0307pek"]:
            assert Phone("127.0.0.4").ask(f"join {name}") == "error name_taken"
        Phone("127.0.0.5").join("Isik")
        assert host.ask("ban IŞIK") == "ok"
        assert Phone("127.0.0.6").ask("join ışık") == "error banned"
        assert host.ask("unban işik") == "ok"
        Phone("127.0.0.6").join("ışık")


a_key_is_12_to_64_printable_characters()
a_ban_bars_each_address_that_joined_under_the_name()
a_ban_does_not_bar_an_address_that_only_resumed()
a_name_is_taken_and_banned_in_turkish_capitals()
