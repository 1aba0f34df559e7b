#!/bin/sh
# The daemon's side of the protocol, in shell. It refuses an empty logger.conf.

reply() { echo "$*" > "$SWITCHOVER_REPLIES"; }
load() { echo "logger runs on: $(cat "$SWITCHOVER_CURRENT/logger.conf")"; }

handle_request() {
  read -r step attempt < "$SWITCHOVER_REQUEST"
  if [ "$step" != prepare ]; then
    load
  elif [ ! -s "$SWITCHOVER_STAGED/$attempt/logger.conf" ]; then
    reply no "$step" "$attempt" logger.conf is empty
    return
  fi

  reply yes "$step" "$attempt"
}

trap handle_request USR1
load
reply ready

# A shell handles a signal at once only while it's in `wait`.
while :; do
  sleep 1 &
  wait
done
