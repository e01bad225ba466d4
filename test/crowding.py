#!/usr/bin/env python3
"""Checks that a phone that opens every connection it can doesn't shut the other phones out."""
import socket

from phones import PORT, party

FILES = 512  # This leaves the server few slots, so that they fill quickly.
connections = []


def can_watch(address):
    connection = socket.create_connection(("127.0.0.1", PORT), 30, (address, 0))
    connections.append(connection)
    try:
        connection.sendall(b"watch\n")
        return connection.makefile("rb").readline() == b"clear\n"
    except ConnectionError:
        return False


with party(max_files=FILES):
    assert not all(can_watch("127.0.0.1") for _ in range(FILES))
    assert len(connections) > 200, "a whole party should fit behind one address"
    for phone in range(2, 42):
        assert can_watch(f"127.0.0.{phone}"), f"phone {phone} was shut out"
