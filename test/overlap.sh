#!/bin/sh
# Queues commands of the built program.
set -eu

skycat() { "$PROGRAM" "$@"; }

# Waits until a change has the lock on `sky`, or process $1 has ended.
await_writer() { while flock -n -s sky true && kill -0 "$1" 2> /dev/null; do sleep 0.01; done; }

skycat create sky
skycat invent 200000 > stars
skycat load sky stars

# A guide waits for a mark that's behind a load, a read and a change that's then killed.
"$PROGRAM" load sky stars --replace &
loader=$!
await_writer "$loader"
kill -STOP "$loader"
skycat show sky 1 > /dev/null &
"$PROGRAM" remove sky 8 &
killed=$!
sleep 1
skycat mark sky 8 &
sleep 1
skycat guide sky $(sed -n 8p stars | cut -d ' ' -f 2,3) 0 0 > offered &
guide=$!
sleep 1
kill -KILL "$killed"
kill -CONT "$loader"
wait "$guide"
wait
test ! -s offered
skycat show sky 8 | grep -q unsteady
