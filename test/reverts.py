#!/usr/bin/env python3
"""Reverts with real processes and files. The logger depends on nothing here."""
import json
import os
import pathlib
import shutil
import signal

from rig import PROGRAM, apply, expect, last_request, new_brewery, run, wait_until, write_set

# It notes each set that it's started on, and exits at once on a bad one.
CHILLER = r"""
readlink "$SWITCHOVER_CURRENT" >> started_on
grep -q bad "$SWITCHOVER_CURRENT/chiller.conf" && exit 1
exec "$0" pretend chiller.conf
"""

# It agrees to everything but the request that's in the file `refused`.
FERMENTER = r"""
handle() {
  request=$(cat "$SWITCHOVER_REQUEST")
  grep -qsx "$request" refused && answer=no || answer=yes
  echo "$answer $request" > "$SWITCHOVER_REPLIES"
}
trap handle USR1
echo ready > "$SWITCHOVER_REPLIES"
sleep 300 &
while :; do wait; done
"""
COMMANDS = {"chiller": ["sh", "-c", CHILLER, PROGRAM], "fermenter": ["sh", "-c", FERMENTER]}


def commit_a_set_that_the_chiller_dies_on(brewery):
    apply(write_set("new", chiller="bad"), 0, "attempt 2: committed")
    os.kill(brewery.pids("chiller")[0], signal.SIGKILL)
    wait_until(lambda: "chiller is down: it exited with code 1" in brewery.log(), "it can't start")
    apply("first", 1, "not attempted: chiller isn't running")


with new_brewery("committed", COMMANDS) as brewery:
    fermenter = brewery.pids("fermenter")
    commit_a_set_that_the_chiller_dies_on(brewery)
    outcome = "revert to 1 committed; restarted chiller"
    report = expect("revert 1", 0, f"attempt 3: {outcome}")
    assert report.splitlines()[1:] == ["  changed: chiller.conf", "  affected: chiller, fermenter"]
    assert brewery.loaded()["chiller"] == "v1"
    assert brewery.pids("fermenter") == fermenter and last_request("logger") is None

with brewery:
    expect("status", 0, "in force: attempt 3")
    assert run("history").stdout.endswith(f"  {outcome}\n")

with new_brewery("refused", COMMANDS) as brewery:
    commit_a_set_that_the_chiller_dies_on(brewery)
    pathlib.Path("refused").write_text("commit 3\n")
    outcome = "revert to 1 rolled back: fermenter refused to commit; couldn't restart chiller"
    expect("revert 1", 1, f"attempt 3: {outcome}")
    expect("status", 0, "in force: attempt 2")
    assert "settings/3" not in pathlib.Path("started_on").read_text()

with new_brewery("declined", COMMANDS) as brewery:
    pathlib.Path("refused").write_text("prepare 2\n")
    apply(write_set("new", chiller="v2"), 1, "attempt 2: rolled back: fermenter refused to prepare")
    apply("new", 0, "attempt 3: committed")
    history = run("history").stdout
    for number in [2, 9]:
        expect(f"revert {number}", 1, f"not attempted: attempt {number} wasn't committed")
    expect("revert 3", 0, "nothing to do: these settings are already in force")

    shutil.copytree("state/settings/1", "intact")
    file = pathlib.Path("state/settings/1/chiller.conf")
    declined = "not attempted: settings/1/chiller.conf is damaged"
    file.chmod(0o600)
    file.write_text("v7\n")
    expect("revert 1", 1, f"{declined}: it has changed since it was saved")

    # Reading a pipe would hold the supervisor up for good.
    file.unlink()
    os.mkfifo(file)
    assert run("revert", "1", timeout=20).stdout.startswith(declined)

    shutil.rmtree("state/settings/1")
    expect("revert 1", 1, f"{declined}: no such file or folder")
    assert run("history").stdout == history

    os.rename("intact", "state/settings/1")
    pathlib.Path("state/settings/1/chiller.pid").write_text("77\n")
    expect("revert 1", 0, "attempt 4: revert to 1 committed")
    assert sorted(os.listdir("state/current")) == sorted(os.listdir("first"))

# A daemon that was declared since attempt 1 reads a file that its set doesn't have.
brewery = new_brewery("grown", COMMANDS)
declared = json.loads(pathlib.Path("brewery.json").read_text())
command = [PROGRAM, "pretend", "cellar.conf"]
declared["daemons"].append({"name": "cellar", "command": command, "files": ["cellar.conf"]})
pathlib.Path("brewery.json").write_text(json.dumps(declared))
pathlib.Path(write_set("grown"), "cellar.conf").write_text("v1\n")
expect("install grown", 0, "attempt 2: installed")
with brewery:
    expect("revert 1", 1, "not attempted: the settings have no cellar.conf, which a daemon reads")
    assert len(run("history").stdout.splitlines()[1:]) == 2
    apply(write_set("grown", chiller="v2"), 0, "attempt 3: committed")
