#!/bin/sh
# Runs the built program, $PROGRAM, on a real disk, with operators who overlap.
set -eu

"$PROGRAM" --help | grep -q usage

# Four operators add stars at once, while a fifth audits the catalog.
"$PROGRAM" create shared --capacity 3
"$PROGRAM" invent 100 > stars
operators=
for operator in 0 1 2 3; do
  awk "NR % 4 == $operator" stars | xargs -L 1 "$PROGRAM" add shared &
  operators="$operators $!"
done
for _ in $(seq 20); do "$PROGRAM" check shared > /dev/null; done
for operator in $operators; do wait "$operator"; done
"$PROGRAM" list shared | diff stars -

# A reader whose output is stuck in a pipe doesn't hold up a writer.
"$PROGRAM" create wide --capacity 4
head -20000 stars | "$PROGRAM" load wide -
for reader in 'list wide' 'triangles wide' 'search wide 0 0 180 -n 20000' \
  'guide wide 0 0 0 180 -n 20000 --clear 0.01'; do
  "$PROGRAM" $reader | {
    read -r _
    timeout 20 "$PROGRAM" correct wide 1 --magnitude 3
    cat > /dev/null
  }
done
