"""Starts the built server, and connects phones to it from addresses of their own.

PROGRAM is the server's path, and PORT is a free port.
"""
import contextlib
import os
import socket
import subprocess

PORT = int(os.environ["PORT"])
COMMAND = [os.environ["PROGRAM"], "--listen", f"127.0.0.1:{PORT}"]


@contextlib.contextmanager
def party(*options):
    with subprocess.Popen([*COMMAND, *options], stdout=subprocess.PIPE) as server:
        try:
            assert server.stdout.readline().startswith(b"listening on")
            yield
        finally:
            server.kill()


class Phone:
    def __init__(self, address):
        connection = socket.create_connection(("127.0.0.1", PORT), 30, (address, 0))
        self.lines = connection.makefile("rw", encoding="utf-8")

    def ask(self, request):
        print(request, file=self.lines, flush=True)
        return self.lines.readline().rstrip("\n")

    def join(self, name):
        word, token = self.ask(f"join {name}").split()
        assert word == "ok", (name, token)
        return token

    def queue(self):
        ids, line = [], self.ask("list")
        while line.startswith("song "):
            ids.append(int(line.split()[1]))
            line = self.lines.readline()
        return ids
