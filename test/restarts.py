#!/usr/bin/env python3
"""Restarts by hand, with real processes. The logger depends on nothing here."""
import os
import pathlib
import signal
import subprocess
import time

from rig import (
    NAMES, PROGRAM, apply, ending, expect, last_request, new_brewery, run, start, start_trial,
    wait_until, write_set,
)

# Files in the brewery's folder decide how it starts. It notes any earlier process that's left.
LOGGER = r"""
for pid in $(cat pids 2>/dev/null); do kill -0 "$pid" 2>/dev/null && echo "$pid" >> overlaps; done
[ -e broken ] && exit 1
[ -e mute ] && exec sleep 300
[ -e stubborn ] || exec "$0" pretend logger.conf
trap '' TERM
setsid sleep 300 &
echo $$ $! > pids
echo ready > "$SWITCHOVER_REPLIES"
wait
"""
COMMANDS = {"logger": ["sh", "-c", LOGGER, PROGRAM]}


def expect_line(caller, exit_code, line):
    found = caller.wait(30), caller.stdout.read()
    assert found == (exit_code, f"{line}\n"), found


def restart(name, exit_code=0, line=None):
    """Returns how long it took."""
    began = time.monotonic()
    expect_line(start("restart", name), exit_code, line or f"restarted {name}")
    return time.monotonic() - began


def processes(brewery):
    return {name: brewery.pids(name) for name in NAMES}


def expect_replaced(brewery, before, *names):
    after = processes(brewery)
    for name in NAMES:
        if name in names:
            assert len(after[name]) == 1 and after[name][0] not in before[name], (before, after)
        else:
            assert after[name] == before[name], (before, after)


with new_brewery("frozen", COMMANDS, stop_ms=1000) as brewery:
    before = processes(brewery)
    os.kill(before["logger"][0], signal.SIGSTOP)
    restart("logger")
    assert "logger: running" in run("status").stdout
    expect_replaced(brewery, before, "logger")
    assert all(last_request(name) is None for name in NAMES)
    assert f"user {os.getuid()}: restarted logger\n" in brewery.log()
    assert len(run("history").stdout.splitlines()) == 2
    apply(write_set("new", chiller="v2"), 0, "attempt 2: committed")

    refused = write_set("refused", chiller="v3\nrehearse refuse commit")
    apply(refused, 1, "attempt 3: rolled back: chiller refused to commit (it's in the script)")
    before, earlier = processes(brewery), brewery.log()
    restart("chiller")
    expect_replaced(brewery, before, "chiller")
    loads = [line for line in brewery.log()[len(earlier):].splitlines() if "runs on" in line]
    assert loads == ["chiller runs on: v2"] and last_request("fermenter") == "rollback 3", loads

with new_brewery("stubborn", COMMANDS, stop_ms=1000) as brewery:
    pathlib.Path("stubborn").touch()
    restart("logger")
    assert restart("logger") >= 1

    caller = start("restart", "logger")
    is_over = lambda: brewery.log().count(": restarted logger") == 3
    wait_until(lambda: "logger: stopping" in run("status").stdout or is_over(), "it begins")
    caller.kill()
    wait_until(is_over, "it goes on")
    assert brewery.log().count("logger is ready") == 4 and not os.path.exists("overlaps")

with new_brewery("failing", COMMANDS, start_ms=1000) as brewery:
    pathlib.Path("broken").touch()
    for _ in range(2):
        restart("logger", 1, "couldn't restart logger")
    os.rename("broken", "mute")
    assert restart("logger", 1, "couldn't restart logger") >= 1
    os.remove("mute")
    wait_until(lambda: "logger: running" in run("status").stdout, "it comes back by itself")

for how in [signal.SIGKILL, signal.SIGTERM]:
    with new_brewery(how.name, COMMANDS, start_ms=120000) as brewery:
        before = processes(brewery)
        restart("boiler", 1, "not restarted: there's no daemon called boiler")
        expect_replaced(brewery, before)

        pathlib.Path("mute").touch()
        caller = start("restart", "logger", stderr=subprocess.PIPE)
        wait_until(lambda: "logger: starting" in run("status").stdout, "the restart begins")
        brewery.stop(how)
        assert caller.wait(30) == 3 and "so see its log for what happened" in caller.stderr.read()
        assert run("restart", "logger").returncode == 2

with new_brewery("beside-a-trial", COMMANDS) as brewery:
    trial = start_trial(60)
    restart("logger")
    assert "on trial: attempt 2" in run("status").stdout
    expect("keep 2", 0, "attempt 2: committed")
    assert trial.wait(30) == 0

with new_brewery("inside-a-trial", COMMANDS) as brewery:
    trial, before = start_trial(60), processes(brewery)
    restart("chiller")
    outcome = "rolled back: chiller died during the trial; restarted chiller"
    assert ending(trial) == (1, f"attempt 2: {outcome}")
    expect_replaced(brewery, before, "chiller")
    assert "chiller runs on: v2" not in brewery.log().split("chiller is down")[1]
    brewery.expect_all_on("v1")

# No deadline runs out here, so the switch and then its rollback wait for the fermenter.
with new_brewery("inside-a-switch", COMMANDS, answer_ms=120000) as brewery:
    switch = start("apply", write_set("new", chiller="v2", fermenter="v2\nrehearse hang prepare"))
    wait_until(lambda: last_request("fermenter") == "prepare 2", "the switch begins")
    before = processes(brewery)
    for name in ["logger", "chiller", "fermenter"]:
        assert switch.poll() is None
        restart(name)
    outcome = "rolled back: chiller died during prepare; restarted chiller, fermenter"
    assert ending(switch) == (1, f"attempt 2: {outcome}")
    expect_replaced(brewery, before, "logger", "chiller", "fermenter")
    brewery.expect_all_on("v1")

# Whether 3 calls overlap or 48, each is answered, and each daemon ends up with one new process.
with new_brewery("together", COMMANDS) as brewery:
    for rounds in [1, 16]:
        before, names = processes(brewery), ["logger", "logger", "fermenter"] * rounds
        for name, caller in [(name, start("restart", name)) for name in names]:
            expect_line(caller, 0, f"restarted {name}")
        expect_replaced(brewery, before, "logger", "fermenter")
