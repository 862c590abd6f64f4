#!/bin/sh
# Runs the built program, $PROGRAM, in an empty folder.
set -eu

"$PROGRAM" --help | grep -q usage
test "$("$PROGRAM" invent 1000 | wc -l)" -eq 1000
