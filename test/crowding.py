#!/usr/bin/env python3
"""Investors open more connections than the built server has room for. A founder still gets in.

The server is given few file descriptors, so that it's quick to fill.
"""
import contextlib
import random
import socket
import tempfile
import time

from built_server import HOST, PORT, running, token

FOUNDERS = ["ann", "bob"]
INVESTORS = [f"investor-{i}" for i in range(499)]


class Client:
    def __init__(self, name):
        self.name = name
        self.connection = socket.create_connection((HOST, PORT), timeout=60)
        self.lines = self.connection.makefile()
        self.send(f"LOGIN {token(name)}")

    def send(self, line):
        self.connection.sendall(f"{line}\n".encode())

    def ask(self, command):
        """Returns the reply, or "" if the server has closed the connection."""
        self.send(command)
        return next((line for line in self.lines if line.startswith(("OK", "ERR"))), "")

    def is_let_in(self):
        """Reads the answer to LOGIN. One who isn't let in has to be told so, and disconnected."""
        greeting = self.lines.readline()
        if greeting == f"HELLO {self.name} {'founder' if self.name in FOUNDERS else 'investor'}\n":
            return True
        assert greeting == "ERR try_later\n" and self.lines.read() == "", greeting
        return False

    def close(self):
        self.lines.close()
        self.connection.close()


@contextlib.contextmanager
def server_with(files):
    """Runs a new server, and gives a list of clients that are closed before it's stopped."""
    with running(FOUNDERS, INVESTORS, files, DATA=tempfile.mkdtemp(dir=".")):
        held = []
        try:
            yield held
        finally:
            for client in held:
                client.close()


def sign_in(names, held, at_once=1):
    """Tries each name, keeps those that are let in, and returns how many were."""
    before = len(held)
    for at in range(0, len(names), at_once):
        for client in [Client(name) for name in names[at:at + at_once]]:
            if client.is_let_in():
                held.append(client)
            else:
                client.close()
    return len(held) - before


def one_investor_crowds():
    with server_with(files=256) as held:
        assert sign_in(INVESTORS[:1] * 256, held) == 16
        assert sign_in(["ann"], held) == 1, "one investor kept Ann out"


def sixty_investors_crowd():
    with server_with(files=1024) as held:
        count = sign_in([name for name in INVESTORS[:60] for _ in range(16)], held)
        assert sign_in(["ann"] * 16, held) == 16, f"investors hold {count}, and kept Ann out"
        assert held[-1].ask("START 11500000 8000000") == "OK 1\n"
        for client in held[:count]:
            assert client.ask("RETRACT") == "ERR forbidden\n", f"{client.name} was dropped"

        latecomer = INVESTORS[59]
        assert all(client.name != latecomer for client in held)
        held.pop(0).close()
        deadline = time.monotonic() + 30  # The server may see the newcomer before the close.
        while not sign_in([latecomer], held):
            assert time.monotonic() < deadline, "a closed connection made no room"
            time.sleep(0.01)


def the_largest_round_fits():
    with server_with(files=1024) as held:
        assert sign_in(INVESTORS + ["ann"], held) == 500


def any_crowd_leaves_room(files, bobs, draw):
    """In each wave, investors race to open a connection for every descriptor, and then some leave.

    Bob already has `bobs` connections, and Ann comes last.
    """
    with server_with(files) as held:
        assert sign_in(["bob"] * bobs, held) == bobs
        crowd = INVESTORS[:draw.randint(files // 8, len(INVESTORS))]
        for _ in range(draw.randint(0, 2)):
            sign_in(draw.choices(crowd, k=files), held, at_once=8)
            for _ in range(draw.randint(1, len(held) - bobs)):
                held.pop(draw.randrange(bobs, len(held))).close()

        sign_in(draw.choices(crowd, k=files), held, at_once=8)
        count = len(held) - bobs
        assert count > 0, f"with {files} descriptors, no investor was let in"
        assert sign_in(["ann"] * 16, held, at_once=16) == 16, (
            f"with {files} descriptors, investors hold {count}, and kept Ann out"
        )
        for client in held:
            assert client.ask("RETRACT") == "ERR not_started\n", f"{client.name} was dropped"


one_investor_crowds()
the_largest_round_fits()
draw = random.Random(1)
drawn = [(draw.randint(128, 1024), draw.randint(0, 16)) for _ in range(5)]
for files, bobs in [(64, 0), (128, 16), (1024, 16)] + drawn:
    any_crowd_leaves_room(files, bobs, draw)
sixty_investors_crowd()
