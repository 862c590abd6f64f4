#!/bin/sh
# Kills the built program, $PROGRAM, as it changes a catalog on a real disk.
set -eu

# A load that's killed as soon as its log appears is already whole, and the next change finishes it.
"$PROGRAM" create killed
"$PROGRAM" invent 100000 > stars
"$PROGRAM" load killed stars &
loader=$!
while [ ! -e killed/redo ] && [ "$(wc -c < killed/pages)" -eq 4096 ] && kill -0 "$loader"; do :; done
kill -KILL "$loader" 2> /dev/null || true
wait "$loader" || true
"$PROGRAM" list killed | diff stars -
"$PROGRAM" remove killed 1
test ! -e killed/redo
"$PROGRAM" check killed | grep -q '^sound: 99,999 stars'
