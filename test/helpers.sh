# Functions that the scripts share. With no #! line, this isn't run by itself.

skycat() { "$PROGRAM" "$@"; }

# Waits until a change has the lock on `sky`, or process $1 has ended.
await_writer() { while flock -n -s sky true && kill -0 "$1" 2> /dev/null; do sleep 0.01; done; }
