#!/usr/bin/env python3
"""A request signals a daemon and not its helpers, and a daemon gets time to end in good order."""
import pathlib
import signal

from rig import Brewery, apply, wait_until, write_set

# SIGUSR1 would end this daemon's helper. The daemon takes a moment over SIGTERM.
TIDY = r"""
trap 'echo "yes $(cat "$SWITCHOVER_REQUEST")" > "$SWITCHOVER_REPLIES"' USR1
trap 'trap "" TERM; sleep 0.3; : > tidied; exit' TERM
sleep 300 &
echo $! > helper
echo ready > "$SWITCHOVER_REPLIES"
while :; do wait; done
"""
tidied = pathlib.Path("tidied")

with Brewery(commands={"taproom": ["sh", "-c", TIDY]}, stop_ms=20000) as brewery:
    apply(write_set("new", taproom="v2"), 0, "attempt 2: committed")
    assert int(pathlib.Path("helper").read_text()) in brewery.pids("taproom")

    for how in [signal.SIGTERM, signal.SIGKILL]:
        brewery.stop(how)
        wait_until(tidied.exists, f"the daemon has tidied up after its supervisor's {how.name}")
        tidied.unlink()
        brewery.start()
