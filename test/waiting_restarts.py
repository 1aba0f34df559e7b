#!/usr/bin/env python3
"""Restarts that wait for a slow daemon hold up no other command, and only 100 may wait."""
import os
import pathlib
import time

from rig import PROGRAM, apply, expect, new_brewery, run, start, start_trial, wait_until, write_set

# It isn't ready while there's a file called slow, so the test needn't race it.
LOGGER = 'while [ -e slow ]; do sleep 0.1; done; exec "$0" pretend logger.conf'
COMMANDS = {"logger": ["sh", "-c", LOGGER, PROGRAM]}
TOO_MANY = "not restarted: too many restarts are waiting"


def has_called(caller):
    return caller.poll() is not None or any(
        entry.is_socket() for entry in pathlib.Path(f"/proc/{caller.pid}/fd").glob("*")
    )


def start_restarts(count):
    pathlib.Path("slow").touch()
    callers = [start("restart", "logger") for _ in range(count)]
    wait_until(lambda: all(has_called(caller) for caller in callers), "they've all called")
    time.sleep(0.5)
    return callers


def expect_all_restarted(callers):
    assert all(caller.poll() is None for caller in callers)
    os.remove("slow")
    for caller in callers:
        assert (caller.wait(30), caller.stdout.read()) == (0, "restarted logger\n")


for are_killed in [False, True]:
    with new_brewery(f"killed-{are_killed}", COMMANDS, start_ms=300000) as brewery:
        trial = start_trial(300)
        callers = start_restarts(40)
        while are_killed and callers:
            callers.pop().kill()

        assert "on trial: attempt 2" in run("status", timeout=20).stdout
        expect("undo 2", 0, f"attempt 2: rolled back: undone by user {os.getuid()}")
        assert trial.wait(30) == 1
        expect_all_restarted(callers)

with new_brewery("full", COMMANDS, start_ms=300000) as brewery:
    # Once one of these is declined, the other 100 are known to be waiting.
    callers = start_restarts(101)
    wait_until(lambda: any(caller.poll() is not None for caller in callers), "one is declined")
    [declined] = [caller for caller in callers if caller.poll() is not None]
    assert (declined.returncode, declined.stdout.read()) == (1, f"{TOO_MANY}\n")
    callers.remove(declined)

    wait_until(lambda: "logger: starting" in run("status").stdout, "the logger is starting")
    logger = brewery.pids("logger")[0]
    expect("restart boiler", 1, "not restarted: there's no daemon called boiler")
    for name in ["logger", "chiller"]:
        expect(f"restart {name}", 1, TOO_MANY)
    apply(write_set("new", chiller="v2"), 0, "attempt 2: committed")
    assert brewery.pids("logger")[0] == logger
    expect_all_restarted(callers)
    expect("restart logger", 0, "restarted logger")
