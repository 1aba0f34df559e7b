#!/usr/bin/env python3
"""A supervisor whose state/ is moved or emptied declines work, and loses no commit."""
import contextlib
import os
import pathlib
import shutil
import signal

from rig import (
    NAMES, Brewery, apply, expect, move_to_new_folder, run, start_trial, wait_until, write_set,
)

REASON = "state/ has been moved or emptied"


@contextlib.contextmanager
def serving(name, is_named):
    """Gives the brewery, its folder, and a path to move that to. The script moves along with it."""
    move_to_new_folder(f"{name}-{is_named}")
    old, new = os.path.abspath("old"), os.path.abspath("new")
    os.mkdir(old, 0o755)
    os.chdir(old)
    brewery = Brewery(depends_on={"fermenter": ["chiller"]})
    write_set("lager", chiller="v2")
    pathlib.Path(write_set("noted"), "notes.txt").touch()
    brewery.start(*(["-b", old] if is_named else []))
    with contextlib.ExitStack() as stack:
        stack.push(brewery)
        yield brewery, old, new


def expect_declined(brewery, has_moved=True):
    before = [brewery.pids(name) for name in NAMES]
    for command in ["apply lager", "apply noted", "apply first", "revert 1", "revert 9"]:
        expect(command, 1, f"not attempted: {REASON}")
    for command in ["status", "history", "history -n 0"]:
        expect(command, 1, REASON)
    if has_moved:
        expect("restart logger", 1, f"not restarted: {REASON}")
    assert all(before) and before == [brewery.pids(name) for name in NAMES]


for is_named in [True, False]:
    with serving("idle", is_named) as (brewery, old, new):
        for there, away in [(old, new), (f"{old}/state", f"{old}/away")]:
            os.rename(there, away)
            expect_declined(brewery)
            assert not os.path.exists(there)

            # A copy isn't the folder that the supervisor has locked.
            shutil.copytree(away, there, True, shutil.ignore_patterns("replies", "control.sock"))
            expect_declined(brewery)
            shutil.rmtree(there)
            os.rename(away, there)

        apply("lager", 0, "attempt 2: committed")
        for entry in pathlib.Path("state/journal").iterdir():
            entry.unlink()
        expect_declined(brewery, has_moved=False)
        os.rmdir("state/journal")
        expect_declined(brewery, has_moved=False)
        expect("restart logger", 0, "restarted logger")
        assert not os.path.exists("state/journal")

    with serving("linked", is_named) as (brewery, old, new):
        os.rename("state", "away")
        os.symlink("away", "state")
        expect_declined(brewery)
        expect("restart boiler", 1, f"not restarted: {REASON}")
        expect("keep 2", 1, "attempt 2 isn't on trial")
        os.remove("state")
        os.rename("away", "state")
        apply("lager", 0, "attempt 2: committed")

    with serving("death", is_named) as (brewery, old, new):
        os.rename(old, new)
        os.kill(brewery.pids("logger")[0], signal.SIGKILL)
        wait_until(lambda: f"logger is down: {REASON}" in brewery.log(), "it isn't started")
        assert not os.path.exists(old)
        os.rename(new, old)
        wait_until(lambda: "logger: running" in run("status").stdout, "it comes back")

    for ruling, outcome, chiller in [("keep", "committed", "v2"), ("undo", "rolled back", "v1")]:
        with serving(ruling, is_named) as (brewery, old, new):
            trial = start_trial(300)
            os.rename(old, new)
            expect("apply noted", 1, f"not attempted: {REASON}")
            result = run(ruling, "2")
            assert result.returncode == 0, result
            assert result.stdout.startswith(f"attempt 2: {outcome}"), result
            assert trial.communicate(timeout=30)[0] == result.stdout
            assert brewery.stop() == 0
            brewery.start()
            brewery.expect_all_on(chiller)
            apply("noted", 0, "attempt 3: committed")
            assert not os.path.exists(old)
