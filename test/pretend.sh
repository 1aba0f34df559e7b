#!/bin/sh
# Plays the supervisor by hand, to check the pretend daemon's side of the protocol.
set -eu

mkdir -p settings/1 settings/2 settings/3 settings/4
echo 'target 4' > settings/1/chiller.conf
echo 'target 2' > settings/2/chiller.conf
echo 'rehearse refuse prepare' > settings/3/chiller.conf
echo 'rehearse crash commit' > settings/4/chiller.conf
ln -s settings/1 current
mkfifo replies
exec 4<> replies

SWITCHOVER_NAME=chiller SWITCHOVER_CURRENT=current SWITCHOVER_STAGED=settings \
  SWITCHOVER_REQUEST=request SWITCHOVER_REPLIES=replies "$PROGRAM" pretend chiller.conf > log &
daemon=$!
trap 'kill $daemon' EXIT

expect_reply() {
  reply=$(timeout 20 head -n 1 <&4)
  [ "$reply" = "$1" ] || { echo "expected '$1', but got '$reply'"; exit 1; }
}

ask() {
  echo "$1" > request
  kill -USR1 $daemon
  expect_reply "$2"
}

expect_reply ready
ask 'prepare 2' 'yes prepare 2'
ln -sfn settings/2 current
ask 'commit 2' 'yes commit 2'
ask 'prepare 3' "no prepare 3 it's in the script"
ask 'rollback 3' 'yes rollback 3'
printf 'chiller runs on: target %s\n' 4 2 2 | diff - log

ask 'prepare 4' 'yes prepare 4'
began=$(date +%s%3N)
ask 'commit 4' 'yes commit 4'
wait $daemon && { echo "it didn't crash"; exit 1; }
trap - EXIT
[ $(($(date +%s%3N) - began)) -ge 1000 ] || { echo 'it crashed too soon'; exit 1; }
