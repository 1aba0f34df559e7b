#!/usr/bin/env python3
"""A daemon is dead as soon as its own process is, however long its helpers take to end."""
import os
import pathlib
import signal
import subprocess

from rig import PROGRAM, Brewery, wait_until, write_set

# After SIGTERM, this helper goes on tidying up for as long as the file `untidy` is there.
HELPER = r"""
trap 'while [ -e untidy ]; do sleep 0.05; done; exit' TERM
echo ready > "$SWITCHOVER_REPLIES"
while :; do sleep 300 & wait; done
"""
LOGGER = r"""
agree() { read -r asked < "$SWITCHOVER_REQUEST"; echo "yes $asked" > "$SWITCHOVER_REPLIES"; }
trap 'agree; echo "$asked" > agreed' USR1
sh helper.sh &
while :; do wait; done
"""
untidy = pathlib.Path("untidy")
pathlib.Path("helper.sh").write_text(HELPER)


def holds(path, line):
    return os.path.exists(path) and pathlib.Path(path).read_text() == f"{line}\n"


def kill_logger(brewery):
    untidy.touch()
    logger = brewery.pids("logger")[0]
    os.kill(logger, signal.SIGKILL)
    wait_until(lambda: logger not in brewery.pids("logger"), "the logger is dead")


with Brewery(commands={"logger": ["sh", "-c", LOGGER]}, answer_ms=60000, stop_ms=20000) as brewery:
    # The logger says yes to commit and dies, and only then is the chiller's yes given.
    write_set("new", chiller="v2\nrehearse ignore commit")
    caller = subprocess.Popen([PROGRAM, "apply", "new"], stdout=subprocess.PIPE, text=True)
    wait_until(lambda: holds("agreed", "commit 2"), "the logger agrees")
    kill_logger(brewery)
    pathlib.Path("state/daemons/chiller/replies").write_text("yes commit 2\n")
    wait_until(
        lambda: caller.poll() is not None or holds("state/daemons/chiller/request", "rollback 2"),
        "the attempt is decided",
    )
    untidy.unlink()
    headline = caller.communicate(timeout=60)[0].split("\n")[0]
    assert headline == "attempt 2: rolled back: logger died during commit; restarted logger", headline
