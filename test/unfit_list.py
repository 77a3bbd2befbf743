#!/usr/bin/env python3
"""Given an unfit list of tokens, the built server exits before it listens or makes its data folder."""
import os
import re
import subprocess

UNFIT = [
    ("FOUNDERS", "ann:0123456789abcde"),
    ("FOUNDERS", "ann-0123456789abcdef:northwind-ventures"),
    ("INVESTORS", '{"northwind-ventures":"0123456789abcdef"}'),
    ("FOUNDERS", "ann:ann-0123456789abcdef;bob:bob-0123456789abcdef"),
    ("INVESTORS", "ivy:0123456789:abcdef"),
]

for setting, value in UNFIT:
    server = subprocess.run(
        [os.environ["PROGRAM"], "--listen", f"127.0.0.1:{os.environ['PORT']}"],
        env=os.environ | {"FOUNDERS": "ann:ann-0123456789abcdef", "DATA": "round"} | {setting: value},
        capture_output=True, text=True, timeout=60,
    )
    assert server.returncode == 2 and server.stdout == "", server
    assert setting in server.stderr, server.stderr
    assert not any(word in server.stderr for word in re.findall(r"[\w-]+", value)), server.stderr
    assert not os.path.exists("round"), "the data folder was made"
