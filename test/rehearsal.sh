#!/bin/sh
# Runs the rehearsal that README.md describes, and then has the shell daemon take part.
set -eu

mkdir bin
ln -s "$PROGRAM" bin/switchover
PATH=$PWD/bin:$PATH
cp -R "$(dirname "$0")/../rehearsal" .
chmod go-w rehearsal rehearsal/brewery.json
rm -rf rehearsal/state rehearsal/control.sock

switchover -b rehearsal install rehearsal/ale > out
switchover -b rehearsal serve > log 2>&1 &
supervisor=$!
trap 'kill $supervisor; wait $supervisor' EXIT
timeout 30 sh -c 'until [ "$(grep -c "is ready" log)" = 3 ]; do sleep 0.1; done'

cd rehearsal
apply() { switchover apply "$1" >> ../out || echo "exit $?" >> ../out; }
apply lager
apply refused
apply hung
switchover status >> ../out
: > lager/logger.conf
apply lager
echo 'every 5s' > lager/logger.conf
apply lager

diff - ../out <<'END'
attempt 1: installed
attempt 2: committed
  changed: chiller.conf, fermenter.conf
  affected: chiller, fermenter
attempt 3: rolled back: chiller refused to prepare (it's in the script)
  changed: chiller.conf
  affected: chiller, fermenter
exit 1
attempt 4: rolled back: fermenter didn't answer commit in time; restarted fermenter
  changed: chiller.conf, fermenter.conf
  affected: chiller, fermenter
exit 1
in force: attempt 2
chiller: running
fermenter: running
logger: running
attempt 5: rolled back: logger refused to prepare (logger.conf is empty)
  changed: logger.conf
  affected: logger
exit 1
attempt 6: committed
  changed: logger.conf
  affected: logger
END
grep -q 'logger runs on: every 5s' ../log
