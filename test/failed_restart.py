#!/usr/bin/env python3
"""Staff are told that a daemon was restarted only if it really came back."""
import os

from rig import PROGRAM, Brewery, apply, run, write_set

# It exits at once whenever it's started again.
CHILLER = ["sh", "-c", 'mkdir started 2>/dev/null && exec "$0" pretend chiller.conf', PROGRAM]
OUTCOME = "rolled back: chiller died during prepare; couldn't restart chiller"

with Brewery(commands={"chiller": CHILLER}) as brewery:
    apply(write_set("new", chiller="v2\nrehearse die prepare"), 1, f"attempt 2: {OUTCOME}")
    assert run("history").stdout.endswith(f"  {OUTCOME}\n")

os.rmdir("started")
with brewery:
    assert run("history").stdout.endswith(f"  {OUTCOME}\n")
