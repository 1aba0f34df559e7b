#!/usr/bin/env python3
"""Kills the supervisor in the middle of switches, and checks what the next one starts on."""
import os
import signal
import time

from rig import Brewery, apply, run, start, wait_until, write_set


def start_applying(version, cue=""):
    write_set("new", chiller=version, fermenter=f"{version}\n{cue}", logger=version)
    return start("apply", "new")


with Brewery(answer_ms=30000) as brewery:
    # At the worst moment, the files are switched and the chiller has committed.
    for how in [signal.SIGKILL, signal.SIGTERM]:
        caller = start_applying("v2", "rehearse ignore commit")
        wait_until(lambda: brewery.loaded()["chiller"] == "v2", "the chiller commits")
        assert "unfinished" in run("status").stdout
        apply("first", 1, "not attempted: another switch is under way")

        brewery.stop(how)
        assert caller.wait(30) == 3
        if how == signal.SIGTERM:
            assert os.readlink("state/current") == "settings/1"

        brewery.start()
        brewery.expect_all_on("v1")
        assert "stopped before it finished" in run("history", "-n", "1").stdout

    began = time.monotonic()
    assert start_applying("v2").wait(60) == 0
    duration = time.monotonic() - began

    # At any other moment either set may win, but it's one set, and the caller isn't misled.
    in_force = "v2"
    for step in range(30):
        version = f"v{step + 3}"
        caller = start_applying(version)
        time.sleep(min(duration, 0.5) * step / 25)
        brewery.stop(signal.SIGKILL)
        exit_code = caller.wait(30)
        brewery.start()

        allowed = {0: [version], 2: [in_force], 3: [in_force, version]}[exit_code]
        in_force = brewery.loaded()["chiller"]
        assert in_force in allowed, (in_force, exit_code)
        brewery.expect_all_on(in_force, others=in_force)
