#!/usr/bin/env python3
"""A state folder from before there were checksums opens, and is checked from its next commit."""
import os
import pathlib
import shutil

from rig import Brewery, apply, expect_serve_to_refuse, run, write_set

ENTRIES = [
    '{"attempt":1,"began":"2027-01-06T07:23:12.246613Z","user":0,"changed":["chiller.conf",'
    '"fermenter.conf","logger.conf","taproom.conf"],"affected":[],"outcome":"committed"}',
    '{"attempt":2,"previous":1,"began":"2027-01-06T07:23:12.268262Z","user":0,"changed":'
    '["chiller.conf"],"affected":["chiller","fermenter","logger"],"outcome":"committed"}',
    '{"attempt":3,"previous":2,"began":"2027-01-06T07:23:12.280980Z","user":0,"changed":'
    '["chiller.conf"],"affected":["chiller","fermenter","logger"],"outcome":{"rolled_back":'
    '[{"objection":["commit",{"daemon":"chiller","trouble":"died"}]},["chiller"]]}}',
]
HISTORY = (
    "ATTEMPT  BEGAN                     USER  CHANGED                                         "
    "         AFFECTED                    OUTCOME\n"
    "1        2027-01-06T07:23:12.246Z  0     chiller.conf, fermenter.conf, logger.conf, "
    "taproom.conf  none                        committed\n"
    "2        2027-01-06T07:23:12.268Z  0     chiller.conf                                    "
    "         chiller, fermenter, logger  committed\n"
    "3        2027-01-06T07:23:12.280Z  0     chiller.conf                                    "
    "         chiller, fermenter, logger  rolled back: chiller died during commit; "
    "restarted chiller\n"
)

brewery = Brewery()
shutil.rmtree("state/settings/1")
for attempt, entry in enumerate(ENTRIES, 1):
    pathlib.Path(f"state/journal/{attempt}.json").write_text(entry + "\n")
    write_set(f"state/settings/{attempt}", chiller=f"v{attempt}")

leftover = pathlib.Path("state/settings/2/chiller.pid")
leftover.touch()
os.mkdir("state/settings/2/__pycache__")
with brewery:
    brewery.expect_all_on("v2")
    assert run("history").stdout == HISTORY
    write_set("refused", chiller="v4\nrehearse refuse prepare")
    apply("refused", 1, "attempt 4: rolled back: chiller refused to prepare (it's in the script)")

# A rollback doesn't vouch for what it happened to find in the old set's folder.
leftover.unlink()
with brewery:
    brewery.expect_all_on("v2")
    apply(write_set("new", chiller="v2"), 0, "nothing to do: these settings are already in force")
    apply(write_set("new", chiller="v5"), 0, "attempt 5: committed")

os.unlink("state/settings/5/taproom.conf")
expect_serve_to_refuse("settings/5/taproom.conf", "install")
