#!/usr/bin/env python3
"""One investor opens more connections than the built server has room for. A founder still gets in.

The server is given few file descriptors, so that it's quick to fill.
"""
import os
import resource
import socket
import subprocess

FILES = 256


def log_in(name):
    """Returns the open connection, and the first line that it was sent."""
    connection = socket.create_connection(("127.0.0.1", int(os.environ["PORT"])), timeout=60)
    connection.sendall(f"LOGIN {name}-0123456789abcdef\n".encode())
    with connection.makefile() as lines:
        return connection, lines.readline()


def crowd():
    held = []
    for _ in range(FILES):
        connection, greeting = log_in("joe")
        if greeting != "HELLO joe investor\n":
            assert greeting == "ERR try_later\n", greeting
            connection.close()
            break
        held.append(connection)

    _, greeting = log_in("ann")
    assert greeting == "HELLO ann founder\n", f"Joe holds {len(held)}, and Ann got {greeting}"


server = subprocess.Popen(
    [os.environ["PROGRAM"], "--listen", f"127.0.0.1:{os.environ['PORT']}"],
    env=os.environ | {"FOUNDERS": "ann:ann-0123456789abcdef", "INVESTORS": "joe:joe-0123456789abcdef"},
    stdout=subprocess.PIPE,
    preexec_fn=lambda: resource.setrlimit(resource.RLIMIT_NOFILE, (FILES, FILES)),
)
try:
    assert server.stdout.readline(), "the server didn't start"
    crowd()
finally:
    server.terminate()
    exit_code = server.wait()
assert exit_code == 0, "the server didn't stop cleanly"
