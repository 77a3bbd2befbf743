#!/usr/bin/env python3
"""Given an unfit list of tokens, the built server exits before it listens or makes its data folder."""
import re

from built_server import refusal_to_start

UNFIT = [
    ("FOUNDERS", "ann:0123456789abcde"),
    ("FOUNDERS", "ann-0123456789abcdef:northwind-ventures"),
    ("INVESTORS", '{"northwind-ventures":"0123456789abcdef"}'),
    ("FOUNDERS", "ann:ann-0123456789abcdef;bob:bob-0123456789abcdef"),
    ("INVESTORS", "ivy:0123456789:abcdef"),
]

for setting, value in UNFIT:
    message = refusal_to_start(**{setting: value})
    assert setting in message, message
    assert not any(word in message for word in re.findall(r"[\w-]+", value)), message
