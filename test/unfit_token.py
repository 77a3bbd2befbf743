#!/usr/bin/env python3
"""Given a token of 15 bytes, the built server exits before it listens or makes its data folder."""
import os
import subprocess

TOKEN = "0123456789abcde"

server = subprocess.run(
    [os.environ["PROGRAM"], "--listen", f"127.0.0.1:{os.environ['PORT']}"],
    env=os.environ | {"FOUNDERS": f"ann:{TOKEN}", "DATA": "round"},
    capture_output=True, text=True, timeout=60,
)
assert server.returncode == 2 and server.stdout == "", server
assert "FOUNDERS" in server.stderr and TOKEN not in server.stderr, server.stderr
assert not os.path.exists("round"), "the data folder was made"
