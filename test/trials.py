#!/usr/bin/env python3
"""Each way that a trial can end, with real processes. The logger depends on nothing here."""
import os
import signal
import time

from rig import (
    apply, expect, last_request, new_brewery, run, say, start, start_trial, wait_until, write_set,
)

DETAILS = "  changed: chiller.conf\n  affected: chiller, fermenter\n"


def expect_report(caller, exit_code, headline):
    found = caller.wait(30), caller.stdout.read()
    assert found == (exit_code, f"{headline}\n{DETAILS}"), found


with new_brewery("time-is-up") as brewery:
    for seconds in ["0", "86401", "1.5"]:
        assert run("apply", "--trial", seconds, write_set("new", chiller="v2")).returncode == 2

    logger = brewery.pids("logger")[0]
    began = time.monotonic()
    caller = start_trial(3)
    assert run("status").stdout.startswith("in force: attempt 1\non trial: attempt 2, 3 s left\n")
    os.kill(logger, signal.SIGKILL)
    brewery.expect_all_on("v2")
    assert run("history").stdout.endswith("  on trial\n")
    for command in ["apply first", "revert 1"]:
        expect(command, 1, "not attempted: another switch is under way")

    expect_report(caller, 0, "attempt 2: committed")
    assert time.monotonic() - began >= 3
    assert brewery.log().split("attempt 2: committed")[0].count("logger is ready") == 2

with new_brewery("crash") as brewery:
    fermenter = brewery.pids("fermenter")
    caller = start_trial(60, cue="rehearse crash commit")
    outcome = "rolled back: chiller died during the trial; restarted chiller"
    expect_report(caller, 1, f"attempt 2: {outcome}")
    assert "chiller runs on: v2" not in brewery.log().split("chiller is down")[1]
    brewery.expect_all_on("v1")
    assert last_request("fermenter") == "rollback 2" and brewery.pids("fermenter") == fermenter
    assert last_request("logger") is None

with new_brewery("objection") as brewery:
    caller = start_trial(60)
    say("fermenter", "no commit 1 old news")
    say("logger", "no commit 2 not my business")
    time.sleep(0.5)
    assert "on trial: attempt 2" in run("status").stdout
    say("fermenter", "no commit 2 too warm")
    expect_report(caller, 1, "attempt 2: rolled back: fermenter refused to commit (too warm)")
    brewery.expect_all_on("v1")

with new_brewery("keep-and-undo") as brewery:
    start_trial(60).kill()
    expect("keep 1", 1, "attempt 1 isn't on trial")
    expect_report(start("keep", "2"), 0, "attempt 2: committed")
    expect("undo 2", 1, "attempt 2 isn't on trial")

    # The trial is over while the chiller is still going back.
    caller = start_trial(60, attempt=3, cue="rehearse slow rollback")
    undoer = start("undo", "3")
    wait_until(lambda: last_request("chiller") == "rollback 3", "the rollback begins")
    expect("keep 3", 1, "attempt 3 isn't on trial")
    expect_report(undoer, 0, f"attempt 3: rolled back: undone by user {os.getuid()}")
    expect_report(caller, 1, f"attempt 3: rolled back: undone by user {os.getuid()}")
    brewery.expect_all_on("v2")

for how in [signal.SIGKILL, signal.SIGTERM]:
    with new_brewery(how.name) as brewery:
        caller = start_trial(3)
        time.sleep(1)
        brewery.stop(how)
        assert caller.wait(30) == 3
        time.sleep(5)
        brewery.start()
        brewery.expect_all_on("v1")
        outcome = "rolled back: the supervisor stopped before it finished"
        assert run("history").stdout.endswith(f"  {outcome}\n")
        expect("keep 2", 1, "attempt 2 isn't on trial")

# A supervisor that's frozen past the end of a trial finds the death and the time together.
with new_brewery("frozen") as brewery:
    chiller = brewery.pids("chiller")[0]
    caller = start_trial(2)
    brewery.supervisor.send_signal(signal.SIGSTOP)
    try:
        os.kill(chiller, signal.SIGKILL)
        time.sleep(2.5)
    finally:
        brewery.supervisor.send_signal(signal.SIGCONT)
    outcome = "rolled back: chiller died during the trial; restarted chiller"
    expect_report(caller, 1, f"attempt 2: {outcome}")
    apply("first", 0, "nothing to do: these settings are already in force")
