#!/usr/bin/env python3
"""Checks that a phone that opens every connection it can doesn't shut the other phones out.

PROGRAM is the server's path, and PORT is a free port.
"""
import os
import resource
import socket
import subprocess

PORT = int(os.environ["PORT"])
FILES = 512  # This leaves the server few slots, so that they fill quickly.
connections = []


def can_watch(address):
    connection = socket.create_connection(("127.0.0.1", PORT), 30, (address, 0))
    connections.append(connection)
    try:
        connection.sendall(b"watch\n")
        return connection.makefile("rb").readline() == b"clear\n"
    except ConnectionError:
        return False


server = subprocess.Popen(
    [os.environ["PROGRAM"], "--listen", f"127.0.0.1:{PORT}"],
    stdout=subprocess.PIPE,
    preexec_fn=lambda: resource.setrlimit(resource.RLIMIT_NOFILE, (FILES, FILES)),
)
try:
    assert server.stdout.readline().startswith(b"listening on")
    assert not all(can_watch("127.0.0.1") for _ in range(FILES))
    assert len(connections) > 200, "a whole party should fit behind one address"
    for phone in range(2, 42):
        assert can_watch(f"127.0.0.{phone}"), f"phone {phone} was shut out"
finally:
    server.kill()
