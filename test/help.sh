#!/bin/sh
# The built program, $PROGRAM, starts and describes itself.
set -eu

"$PROGRAM" --help | grep -q usage
