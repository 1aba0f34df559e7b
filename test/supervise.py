#!/usr/bin/env python3
"""The supervisor keeps real processes running, and none outlives it for long."""
import os
import signal

from rig import NAMES, Brewery, run, wait_until

# This daemon ignores SIGTERM, and has a helper that does too.
STUBBORN = 'trap "" TERM; sleep 100 & echo ready > "$SWITCHOVER_REPLIES"; wait'
WAITING = "waiting for an earlier supervisor's daemons"

with Brewery(commands={"taproom": ["sh", "-c", STUBBORN]}, stop_ms=1000) as brewery:
    assert brewery.loaded() == {"chiller": "v1", "fermenter": "v1", "logger": "v1"}
    assert WAITING not in brewery.log()

    for command in [["serve"], ["install", "first"]]:
        refused = run(*command)
        assert refused.returncode == 2 and "another supervisor" in refused.stderr, refused

    os.kill(brewery.pids("chiller")[0], signal.SIGKILL)
    wait_until(lambda: brewery.log().count("chiller is ready") == 2, "the chiller is restarted")

    # After a kill, the next supervisor starts nothing until all of the last one's daemons are gone.
    earlier = {pid for name in NAMES for pid in brewery.pids(name)}
    assert len(earlier) == 5, earlier
    brewery.stop(signal.SIGKILL)
    brewery.start()
    assert brewery.log().startswith(WAITING)
    assert not earlier & {pid for name in NAMES for pid in brewery.pids(name)}

    assert brewery.stop() == 0
    assert not any(brewery.pids(name) for name in NAMES)
