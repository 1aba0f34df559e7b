#!/usr/bin/env python3
"""A daemon is dead as soon as its own process is, however long its helpers take to end."""
import itertools
import os
import pathlib
import signal

from rig import (
    Brewery, ending, last_request, move_to_new_folder, run, say, start, wait_until, write_set,
)

# After SIGTERM, this helper goes on tidying up for as long as the file `untidy` is there.
HELPER = r"""
trap 'while [ -e untidy ]; do sleep 0.05; done; exit' TERM
echo ready > "$SWITCHOVER_REPLIES"
while :; do sleep 300 & wait; done
"""
WAYS_TO_START_IT = ["sh ../helper.sh &", "setsid sh ../helper.sh &", "(setsid sh ../helper.sh &)"]

# It agrees to everything but the step that's named in the file `ignored`, and exits at SIGUSR2.
LOGGER = r"""
handle() {
  read -r step attempt < "$SWITCHOVER_REQUEST"
  grep -qs "$step" ignored || echo "yes $step $attempt" > "$SWITCHOVER_REPLIES"
  echo "$step $attempt" > handled
}
trap handle USR1
trap 'exit 7' USR2
echo $$ > logger.pid
%s
while :; do sleep 300 & wait; done
"""
untidy = pathlib.Path("untidy")


def holds(path, line):
    return os.path.exists(path) and pathlib.Path(path).read_text() == f"{line}\n"


def kill_logger(brewery, how):
    untidy.touch()
    logger = int(pathlib.Path("logger.pid").read_text())
    os.kill(logger, how)
    wait_until(lambda: logger not in brewery.pids("logger"), "the logger is dead")


def die_during(brewery, attempt, step, has_agreed, how):
    """The logger dies while the chiller's yes is awaited, and only then is that yes given."""
    pathlib.Path("ignored").write_text("" if has_agreed else step)
    write_set("new", chiller=f"v2\nrehearse ignore {step}")
    caller = start("apply", "new")
    wait_until(lambda: holds("handled", f"{step} {attempt}"), "the logger has been asked")
    earlier = set(brewery.pids("logger"))
    kill_logger(brewery, how)
    say("chiller", f"yes {step} {attempt}")
    wait_until(
        lambda: caller.poll() is not None or last_request("chiller") == f"rollback {attempt}",
        "the attempt is decided",
    )

    # The others have been sent back, and the logger's restart waits for its helper.
    assert caller.poll() is None, caller.communicate()
    untidy.unlink()
    _, headline = ending(caller)
    expected = f"attempt {attempt}: rolled back: logger died during {step}; restarted logger"
    assert headline == expected, headline
    assert not earlier & set(brewery.pids("logger"))
    assert brewery.loaded() == {"chiller": "v1", "fermenter": "v1", "taproom": "v1"}


def die_between_switches(brewery):
    starts = brewery.log().count("logger is ready")
    kill_logger(brewery, signal.SIGUSR2)
    wait_until(lambda: "logger: stopping" in run("status").stdout, "status shows it")
    assert brewery.log().count("logger is ready") == starts
    untidy.unlink()
    wait_until(lambda: brewery.log().count("logger is ready") > starts, "it's restarted")


pathlib.Path("helper.sh").write_text(HELPER)
for number, start_helper in enumerate(WAYS_TO_START_IT):
    move_to_new_folder(f"brewery{number}")
    commands = {"logger": ["sh", "-c", LOGGER % start_helper]}

    # No deadline runs out in these tests, so the death itself has to be noticed.
    with Brewery(commands=commands, answer_ms=120000, stop_ms=120000) as brewery:
        try:
            deaths = itertools.product(
                ["commit", "prepare"], [True, False], [signal.SIGKILL, signal.SIGUSR2]
            )
            for attempt, (step, has_agreed, how) in enumerate(deaths, 2):
                die_during(brewery, attempt, step, has_agreed, how)
            die_between_switches(brewery)
        finally:
            untidy.unlink(missing_ok=True)

        # The log still says how each process really ended.
        assert brewery.log().count("logger is down: it exited with code 7") == 5
        assert brewery.log().count("logger is down: it was killed by signal 9") == 4
