#!/usr/bin/env python3
"""With DATA_THERE=1, the built server refuses to start if its data folder doesn't exist."""
from built_server import refusal_to_start

message = refusal_to_start(DATA_THERE="1")
assert "DATA_THERE" in message, message
