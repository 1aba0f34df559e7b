#!/usr/bin/env python3
"""Whatever happens to the supervisor's standard error, switches and calls go on."""
import os
import pty
import re
import select
import socket
import subprocess

from rig import (
    PROGRAM, Brewery, apply, ending, move_to_new_folder, run, start, wait_until, write_set,
)

CALLERS = 5000

# Besides the callers' lines, there's the start, five that are ready, one that's down and a verdict.
LINES_LOGGED = CALLERS + 8
WHOLE_LINE = re.compile(
    r"a call failed: the other side hung up|starting on the settings of attempt 1|\w+ is ready"
    r"|fermenter is down: it was killed by signal 15|user \d+: attempt 2: .*; restarted fermenter"
)


def connect_and_hang_up():
    with socket.socket(socket.AF_UNIX) as caller:
        caller.settimeout(10)
        caller.connect("control.sock")
        caller.recv(100)


def flood_during_a_commit(brewery):
    write_set("new", chiller="v2", fermenter="v2\nrehearse hang commit")
    caller = start("apply", "new")
    wait_until(lambda: brewery.log().count("chiller runs on: v2") == 1, "the chiller commits")
    for _ in range(CALLERS):
        connect_and_hang_up()

    found = ending(caller)
    expected = "attempt 2: rolled back: fermenter didn't answer commit in time; restarted fermenter"
    assert found == (1, expected), found
    brewery.expect_all_on("v1")
    assert run("status").stdout.startswith("in force: attempt 1\n")


def expect_every_line_or_a_count(reader):
    """Reads the log at last. No new line is logged meanwhile, to prompt the count."""
    log = bytearray()

    def has_all_lines():
        while select.select([reader], [], [], 0)[0]:
            log.extend(os.read(reader, 65536))
        *lines, _ = log.decode().replace("\r", "").split("\n")
        counts = [int(line.split()[-1]) for line in lines if line.startswith("log lines dropped")]
        whole = [line for line in lines if WHOLE_LINE.fullmatch(line)]
        assert len(whole) + len(counts) == len([line for line in lines if line]), lines
        return counts and len(whole) + sum(counts) == LINES_LOGGED

    wait_until(has_all_lines, "each line has been read or counted")


def full_pipe():
    reader, writer = os.pipe()
    os.set_blocking(writer, False)
    os.write(writer, b"\n" * (1 << 22))
    os.set_blocking(writer, True)
    return reader, writer


UNREAD = {
    "pipe": os.pipe,
    "pipe that's full from the start": full_pipe,
    "socket": lambda: [end.detach() for end in socket.socketpair()],
    "terminal": pty.openpty,
}
for kind, make in UNREAD.items():
    move_to_new_folder(kind)
    reader, writer = make()
    with Brewery(stderr=writer, answer_ms=1000) as brewery:
        flood_during_a_commit(brewery)
        expect_every_line_or_a_count(reader)

        # The daemons share this stream, and their writes mustn't begin to fail.
        assert os.get_blocking(writer)

move_to_new_folder("reader leaves")
reader, writer = os.pipe()
with Brewery(stderr=writer, answer_ms=1000) as brewery:
    os.close(reader)
    flood_during_a_commit(brewery)

move_to_new_folder("disk is full")
with Brewery(stderr=os.open("/dev/full", os.O_WRONLY), answer_ms=1000) as brewery:
    flood_during_a_commit(brewery)

# Nor does a full log keep the supervisor from ending, for better or worse.
move_to_new_folder("ending")
reader, writer = full_pipe()
with Brewery(stderr=writer) as brewery:
    assert subprocess.run([PROGRAM, "serve"], stderr=writer, timeout=20).returncode == 2
    apply(write_set("new", chiller="v2"), 0, "attempt 2: committed")
    assert brewery.stop() == 0
