#!/usr/bin/env python3
"""Whatever happens to the supervisor's standard error, switches and calls go on."""
import os
import socket
import subprocess

from rig import PROGRAM, Brewery, run, wait_until, write_set

CALLERS = 5000


def connect_and_hang_up():
    with socket.socket(socket.AF_UNIX) as caller:
        caller.settimeout(10)
        caller.connect("control.sock")
        caller.recv(100)


def flood_during_a_commit(brewery):
    write_set("new", chiller="v2", fermenter="v2\nrehearse hang commit")
    caller = subprocess.Popen([PROGRAM, "apply", "new"], stdout=subprocess.PIPE, text=True)
    wait_until(lambda: brewery.log().count("chiller runs on: v2") == 1, "the chiller commits")
    for _ in range(CALLERS):
        connect_and_hang_up()

    headline = caller.communicate(timeout=30)[0].split("\n")[0]
    expected = "attempt 2: rolled back: fermenter didn't answer commit in time; restarted fermenter"
    assert (caller.returncode, headline) == (1, expected), headline
    brewery.expect_all_on("v1")
    assert run("status").stdout.startswith("in force: attempt 1\n")


reader, writer = os.pipe()
with Brewery(stderr=writer, answer_ms=1000) as brewery:
    flood_during_a_commit(brewery)
