#!/usr/bin/env python3
"""No daemon is started from a damaged state/, and `install` repairs it. Leftovers aren't damage."""
import os
import pathlib
import re
import shutil

from rig import Brewery, apply, expect, expect_serve_to_refuse, move_to_new_folder, run, write_set


def rewrite(path, old, new):
    text = path.read_text()
    assert old in text, text
    path.chmod(0o600)
    path.write_text(text.replace(old, new))


def replace_with(path, make):
    path.unlink()
    make(path)


def repair(brewery, attempt, chiller):
    """Installs a set and starts on it. Returns each row's CHANGED and OUTCOME, by its number."""
    result = run("install", write_set("repair", chiller=chiller))
    assert (result.returncode, result.stdout) == (0, f"attempt {attempt}: installed\n"), result
    with brewery:
        brewery.expect_all_on(chiller)
        result = run("history")
    assert result.returncode == 0, result
    rows = [re.split("  +", line) for line in result.stdout.splitlines()[1:]]
    return {int(row[0]): (row[3], row[5]) for row in rows}


EVERY_FILE = "chiller.conf, fermenter.conf, logger.conf, taproom.conf"
ENTRY = pathlib.Path("state/journal/3.json")
DAMAGE_TO_THE_ENTRY = {
    "names a refused set": lambda: rewrite(ENTRY, '"previous":1', '"previous":2'),
    "cut short": lambda: ENTRY.write_text("{"),
    "a folder": lambda: replace_with(ENTRY, os.mkdir),
    "a pipe": lambda: replace_with(ENTRY, os.mkfifo),
}
for how, damage in DAMAGE_TO_THE_ENTRY.items():
    move_to_new_folder(f"entry {how}")
    with Brewery() as brewery:
        write_set("refused", chiller="v2\nrehearse refuse prepare")
        for attempt in [2, 3]:
            complaint = "chiller refused to prepare (it's in the script)"
            apply("refused", 1, f"attempt {attempt}: rolled back: {complaint}")

    damage()
    expect_serve_to_refuse("journal/3.json", "install")
    assert repair(brewery, 4, "v1") == {
        1: (EVERY_FILE, "committed"),
        2: ("chiller.conf", f"rolled back: {complaint}"),
        3: ("-", "damaged"),
        4: (EVERY_FILE, "committed"),
    }

FILE = pathlib.Path("state/settings/2/chiller.conf")
DAMAGE_TO_THE_SET = {
    "cut short": lambda: rewrite(FILE, "12C\n", "1"),
    "one byte": lambda: rewrite(FILE, "12C", "92C"),
    "no file": FILE.unlink,
    "no folder": lambda: shutil.rmtree(FILE.parent),
    "a pipe": lambda: replace_with(FILE, os.mkfifo),
}
for how, damage in DAMAGE_TO_THE_SET.items():
    move_to_new_folder(f"set {how}")
    with Brewery() as brewery:
        apply(write_set("new", chiller="glycol 12C"), 0, "attempt 2: committed")

    damage()
    expect_serve_to_refuse("settings/2/chiller.conf", "install")
    assert repair(brewery, 3, "glycol 12C")[3] == (EVERY_FILE, "committed")

move_to_new_folder("leftovers")
with Brewery() as brewery:
    pathlib.Path("state/current/chiller.pid").write_text("4711\n")
    os.mkdir("state/current/__pycache__")
    brewery.stop()
    brewery.start()
    brewery.expect_all_on("v1")
    apply("first", 0, "nothing to do: these settings are already in force")

move_to_new_folder("while running")
with Brewery() as brewery:
    pathlib.Path("state/journal/1.json").write_text("{")
    complaint = "journal/1.json is damaged: it has changed since it was saved"
    expect("status", 1, f"the journal can't be read: {complaint}")
    history = run("history")
    rows = [line.split() for line in history.stdout.splitlines()[1:]]
    assert (history.returncode, rows) == (0, [["1", "-", "-", "-", "-", "damaged"]]), history
    expect("restart logger", 0, "restarted logger")
    assert brewery.stop() == 0 and brewery.log().endswith(f"{complaint}\n")

move_to_new_folder("link became a folder")
brewery = Brewery()
replace_with(pathlib.Path("state/current"), lambda path: shutil.copytree("state/settings/1", path))
expect_serve_to_refuse("state/current")
result = run("install", write_set("new", chiller="v2"))
assert result.returncode == 2 and "state/current" in result.stderr, result
shutil.rmtree("state/current")
with brewery:
    brewery.expect_all_on("v1")
    apply("new", 0, "attempt 2: committed")
