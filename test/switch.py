#!/usr/bin/env python3
"""Switches with real processes, signals and pipes, and each way that a daemon can spoil one."""
import os
import signal

from rig import Brewery, apply, run, write_set


def with_cue(cue):
    return write_set("new", chiller="v3", fermenter=f"v3\nrehearse {cue}", logger="v3")


with Brewery(answer_ms=2000, stop_ms=500) as brewery:
    taproom = brewery.pids("taproom")

    result = run("apply", write_set("new", chiller="v2"))
    assert result.returncode == 0 and result.stdout == (
        "attempt 2: committed\n  changed: chiller.conf\n  affected: chiller, fermenter, logger\n"
    ), result
    brewery.expect_all_on("v2")

    spoilers = [
        ("refuse prepare", "refused to prepare (it's in the script)"),
        ("refuse commit", "refused to commit (it's in the script)"),
        ("die prepare", "died during prepare; restarted fermenter"),
        ("die commit", "died during commit; restarted fermenter"),
        ("ignore commit", "didn't answer commit in time"),
        ("hang commit", "didn't answer commit in time; restarted fermenter"),
        ("late prepare", "didn't answer prepare in time"),
        # The only yes that the fermenter gives now is the one that it held back just before.
        ("ignore prepare", "didn't answer prepare in time"),
    ]
    for attempt, (cue, complaint) in enumerate(spoilers, 3):
        apply(with_cue(cue), 1, f"attempt {attempt}: rolled back: fermenter {complaint}")
        brewery.expect_all_on("v2")

    # A frozen process can't even handle SIGTERM.
    os.kill(brewery.pids("logger")[0], signal.SIGSTOP)
    apply(
        write_set("new", chiller="v3"),
        1,
        "attempt 11: rolled back: logger didn't answer prepare in time; restarted logger",
    )
    brewery.expect_all_on("v2")

    apply("new", 0, "attempt 12: committed")
    brewery.expect_all_on("v3")

    assert brewery.pids("taproom") == taproom and brewery.log().count("taproom runs on") == 1
    assert run("status").stdout == "in force: attempt 12\n" + "".join(
        f"{name}: running\n" for name in ["chiller", "fermenter", "logger", "taproom"]
    )
    history = run("history").stdout.splitlines()
    assert len(history) == 13 and sum("rolled back" in row for row in history) == 9, history

    # A pretend daemon refuses a cue that it doesn't know.
    complaint = "chiller refused to prepare (no such cue: rehearse sulk commit)"
    sulky = write_set("sulky", chiller="rehearse sulk commit")
    apply(sulky, 1, f"attempt 13: rolled back: {complaint}")

    # A file's mode isn't part of a set.
    os.chmod("new/chiller.conf", 0o755)
    apply("new", 0, "nothing to do: these settings are already in force")
