#!/usr/bin/env python3
"""Callers who overlap or misbehave, a daemon that writes nonsense, and the largest set."""
import base64
import json
import os
import pathlib
import socket

from rig import Brewery, ending, run, start, wait_until, write_set

# A daemon in shell, which opens its pipe anew for each reply, and puts rubbish before each.
NOISY = r"""
reply() {
  { head -c 300000 /dev/zero; printf '\n\377\nyes\n'; echo "$1"; } > "$SWITCHOVER_REPLIES"
}
trap 'reply "yes $(cat "$SWITCHOVER_REQUEST")"' USR1
reply ready
sleep 300 &
while :; do wait; done
"""


def connect():
    caller = socket.socket(socket.AF_UNIX)
    caller.connect("control.sock")
    assert caller.recv(100) == b'"welcome"\n'
    return caller


with Brewery(commands={"logger": ["sh", "-c", NOISY]}, answer_ms=30000) as brewery:
    idle = connect()
    with connect() as caller:
        caller.sendall(b'{"apply":{"../escape":""}}\n')
        assert caller.recv(100) == b""
    wait_until(lambda: "with no slash" in brewery.log(), "the name is refused")

    # Each of several callers is either committed or told that the supervisor is busy.
    folders = [write_set(f"new{n}", chiller=f"c{n}", fermenter=f"c{n}") for n in range(8)]
    callers = [start("apply", folder) for folder in folders]
    answers = [ending(caller)[1] for caller in callers]
    winners = [n for n in range(8) if answers[n] != "not attempted: another switch is under way"]
    winners.sort(key=lambda n: answers[n])
    assert [answers[n] for n in winners] == [
        f"attempt {attempt}: committed" for attempt in range(2, 2 + len(winners))
    ], answers
    assert brewery.loaded()["chiller"] == brewery.loaded()["fermenter"] == f"c{winners[-1]}"

    # A switch goes on when its caller hangs up.
    files = {name: base64.b64encode(b"left").decode() for name in os.listdir("first")}
    with connect() as caller:
        caller.sendall(json.dumps({"apply": files}).encode() + b"\n")
    wait_until(lambda: f"attempt {2 + len(winners)}: committed" in brewery.log(), "it commits")

    # With its encoding, this set is just under the limit. It's sent from another folder.
    large = pathlib.Path(write_set("large"))
    table = os.urandom(47 << 20)
    (large / "table.bin").write_bytes(table)
    for n in range(1000):
        (large / f"{n}.conf").write_text(f"{n}")
    result = run("--brewery", "..", "apply", ".", cwd=large)
    assert result.returncode == 0, result
    assert pathlib.Path("state/current/table.bin").read_bytes() == table

    (large / "more.bin").write_bytes(bytes(2 << 20))
    result = run("apply", "large")
    assert result.returncode == 2 and "over 64 MiB" in result.stderr, result
    idle.close()
