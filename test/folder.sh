#!/bin/sh
# Restores a catalog with the built program at work in it.
set -eu
. "$(dirname "$0")/helpers.sh"

skycat create sky
skycat invent 200000 > stars
skycat load sky stars
star_7=$(skycat show sky 7)

# A load that's under way during a restore fails, and changes neither catalog.
cp -r sky backup
awk '{ print $1, $2, $3, 5 }' stars > wrong
"$PROGRAM" load sky wrong --replace 2> errors &
loader=$!
await_writer "$loader"
kill -STOP "$loader"
mv sky old
mv backup sky
kill -CONT "$loader"
skycat mark sky 7
while [ ! -e sky/redo ] && kill -0 "$loader" 2> /dev/null; do :; done
skycat add sky 2000001 1 1 1
status=0
wait "$loader" || status=$?
test "$status" -eq 2
grep -q 'moved, deleted or replaced' errors
test "$(skycat show sky 7)" = "$star_7 unsteady"
skycat list old | diff stars -
