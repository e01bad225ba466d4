#!/usr/bin/env python3
"""Checks the host's key on the built server."""
import subprocess

from phones import COMMAND, Phone, party

KEY = "open-sesame-123"


def a_key_is_12_to_64_printable_characters():
    for key in ["", "short", "k" * 11, "k" * 65, "open sesame 123", "open-sesame\t", "open-sesame\x7f", "öpen-sesame-123"]:
        run = subprocess.run([*COMMAND, "--host-key", key], capture_output=True, timeout=30)
        assert run.returncode == 2, key
        assert not key or key.encode() not in run.stdout + run.stderr, key

    # Some of these look like an option, or like the start of a web request.
    for key in ["!" * 12, "~" * 64, "--open-sesame", "-open-sesame", "/open/sesame", "http://open/sesame"]:
        with party("--host-key", key):
            assert Phone("127.0.0.1").ask(f"host {key}") == "ok", key


a_key_is_12_to_64_printable_characters()
