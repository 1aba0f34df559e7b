#!/usr/bin/env python3
"""A refusal counts however it's spaced and however long it is, and a yes only if it's exact."""
from rig import (
    Brewery, ending, last_request, move_to_new_folder, say, start, start_trial, wait_until,
    write_set,
)


def trial_with(attempt, seconds, *lines):
    caller = start_trial(seconds, attempt)
    say("chiller", *lines)
    return ending(caller)


def switch_with(attempt, line):
    """The line is the chiller's only answer to prepare."""
    caller = start("apply", write_set("new", chiller="v2\nrehearse ignore prepare"))
    wait_until(lambda: last_request("chiller") == f"prepare {attempt}", "the chiller is asked")
    say("chiller", line)
    return ending(caller)


move_to_new_folder("refused")
with Brewery(answer_ms=120000) as brewery:
    found = switch_with(2, "no prepare 2: too cold")
    assert found == (1, "attempt 2: rolled back: chiller refused to prepare (too cold)"), found

    REFUSED = "rolled back: chiller refused to commit"
    spellings = ["no commit 3: too warm", "no commit 4\ttoo warm", "no  commit  5  too warm"]
    for attempt, line in enumerate(spellings, 3):
        found = trial_with(attempt, 60, line)
        assert found == (1, f"attempt {attempt}: {REFUSED} (too warm)"), found

    for attempt, size in enumerate([4084, 100_000], 6):
        code, line = trial_with(attempt, 60, f"no commit {attempt} {'x' * size}")
        assert code == 1 and line.startswith(f"attempt {attempt}: {REFUSED} (xxx"), line[:99]
    brewery.expect_all_on("v1")

move_to_new_folder("ignored")
with Brewery(answer_ms=3000):
    SILENT = "rolled back: chiller didn't answer prepare in time"
    for attempt, line in enumerate(["yes prepare 2: fine", f"{'x' * 4096}yes prepare 3"], 2):
        found = switch_with(attempt, line)
        assert found == (1, f"attempt {attempt}: {SILENT}"), found

    found = trial_with(4, 2, "no commit 1: old", "no commit 40", "nothing to report")
    assert found == (0, "attempt 4: committed"), found
