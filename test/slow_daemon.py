#!/usr/bin/env python3
"""A daemon that's still busy when another refuses gets time to finish, and then to roll back."""
import time

from rig import Brewery, apply, write_set

# It refuses to prepare, after a moment and with no reason.
CHILLER = r"""
handle() {
  read -r step attempt < "$SWITCHOVER_REQUEST"
  answer=yes
  [ "$step" = prepare ] && sleep 0.2 && answer=no
  echo "$answer $step $attempt" > "$SWITCHOVER_REPLIES"
}
trap handle USR1
echo ready > "$SWITCHOVER_REPLIES"
while :; do sleep 300 & wait; done
"""
REFUSED = "rolled back: chiller refused to prepare"

with Brewery(commands={"chiller": ["sh", "-c", CHILLER]}, answer_ms=1500) as brewery:
    fermenter = brewery.pids("fermenter")
    write_set("new", chiller="v2", fermenter="v2\nrehearse slow prepare\nrehearse slow rollback")
    apply("new", 1, f"attempt 2: {REFUSED}")
    assert brewery.pids("fermenter") == fermenter

    # The time of its SIGTERM is tested exactly in rollback.tests.
    began = time.monotonic()
    write_set("new", chiller="v2", fermenter="v2\nrehearse hang prepare")
    apply("new", 1, f"attempt 3: {REFUSED}; restarted fermenter")
    assert time.monotonic() - began >= 3
