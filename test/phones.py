"""Starts the built server, and connects phones to it from addresses of their own.

PROGRAM is the server's path, and PORT is a free port.
"""
import contextlib
import os
import resource
import socket
import subprocess

PORT = int(os.environ["PORT"])
COMMAND = [os.environ["PROGRAM"], "--listen", f"127.0.0.1:{PORT}"]
KEY = "open-sesame-123"


@contextlib.contextmanager
def party(*options, max_files=None):
    """Runs the server, and gives its process."""

    def limit_files():
        resource.setrlimit(resource.RLIMIT_NOFILE, (max_files, max_files))

    before_start = limit_files if max_files else None
    with subprocess.Popen([*COMMAND, *options], stdout=subprocess.PIPE, preexec_fn=before_start) as server:
        try:
            assert server.stdout.readline().startswith(b"listening on")
            yield server
        finally:
            server.kill()


class Phone:
    def __init__(self, address):
        connection = socket.create_connection(("127.0.0.1", PORT), 30, (address, 0))
        self.lines = connection.makefile("rw", encoding="utf-8")
        self.token = None  # until it has joined

    def read_line(self):
        return self.lines.readline().rstrip("\n")

    def ask_all(self, requests):
        """Sends the requests at once, and returns a line for each."""
        print(*requests, sep="\n", file=self.lines, flush=True)
        return [self.read_line() for _ in requests]

    def ask(self, request):
        return self.ask_all([request])[0]

    def join(self, name):
        word, token = self.ask(f"join {name}").split()
        assert word == "ok", (name, token)
        self.token = token
        return token

    def list(self):
        """Returns the songs' lines, and the line that ends them."""
        lines = [self.ask("list")]
        while lines[-1].startswith("song "):
            lines.append(self.read_line())
        return lines[:-1], lines[-1]

    def ids(self):
        songs, _ = self.list()
        return [int(line.split()[1]) for line in songs]
