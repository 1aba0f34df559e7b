#!/usr/bin/env python3
"""Something that still holds an earlier process's pipe can't answer for the daemon."""
import os
import signal

from rig import Brewery, ending, last_request, start, wait_until, write_set


def open_pipe():
    return os.open("state/daemons/logger/replies", os.O_RDWR)


def answer_through(pipe, attempt):
    """Says yes to a prepare that the logger ignores, and returns how the attempt ends."""
    write_set("new", logger="v2\nrehearse ignore prepare")
    caller = start("apply", "new")
    wait_until(lambda: last_request("logger") == f"prepare {attempt}", "the logger is asked")
    os.write(pipe, f"yes prepare {attempt}\n".encode())
    os.close(pipe)
    return ending(caller)[1]


SILENT = "rolled back: logger didn't answer prepare in time"

with Brewery(answer_ms=3000) as brewery:
    earlier = open_pipe()
    os.kill(brewery.pids("logger")[0], signal.SIGKILL)
    wait_until(lambda: brewery.log().count("logger is ready") == 2, "the logger is restarted")
    assert answer_through(earlier, 2) == f"attempt 2: {SILENT}"

    earlier = open_pipe()
    brewery.stop(signal.SIGKILL)
    brewery.start()
    assert answer_through(earlier, 3) == f"attempt 3: {SILENT}"

    # The same line does count on the pipe of the process that's running.
    assert answer_through(open_pipe(), 4) == "attempt 4: committed"
