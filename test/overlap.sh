#!/bin/sh
# Runs the built program, $PROGRAM, on a real disk, with operators who are at work together.
set -eu
. "$(dirname "$0")/helpers.sh"

# Four operators add stars at once, while a fifth audits the catalog.
"$PROGRAM" create shared --capacity 3
"$PROGRAM" invent 100 > stars
operators=
for operator in 0 1 2 3; do
  awk "NR % 4 == $operator" stars | xargs -L 1 "$PROGRAM" add shared &
  operators="$operators $!"
done
for _ in $(seq 20); do "$PROGRAM" check shared > /dev/null; done
for operator in $operators; do wait "$operator"; done
"$PROGRAM" list shared | diff stars -

# A guide waits for a mark that's behind a load, a read and a change that's then killed.
skycat create sky
skycat invent 200000 > stars
skycat load sky stars
"$PROGRAM" load sky stars --replace &
loader=$!
await_writer "$loader"
kill -STOP "$loader"
skycat show sky 1 > /dev/null &
"$PROGRAM" remove sky 8 &
killed=$!
sleep 1
skycat mark sky 8 &
sleep 1
skycat guide sky $(sed -n 8p stars | cut -d ' ' -f 2,3) 0 0 > offered &
guide=$!
sleep 1
kill -KILL "$killed"
kill -CONT "$loader"
wait "$guide"
wait
test ! -s offered
skycat show sky 8 | grep -q unsteady

# A reader whose output is stuck in a pipe doesn't hold up a writer.
"$PROGRAM" create wide --capacity 4
head -20000 stars | "$PROGRAM" load wide -
for reader in 'list wide' 'triangles wide' 'search wide 0 0 180 -n 20000' \
  'guide wide 0 0 0 180 -n 20000 --clear 0.01'; do
  "$PROGRAM" $reader | {
    read -r _
    timeout 20 "$PROGRAM" correct wide 1 --magnitude 3
    cat > /dev/null
  }
done
