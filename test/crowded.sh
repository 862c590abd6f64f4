#!/bin/sh
# Asks the built program for guide stars in one of two dense clusters, 0.55 degrees apart.
set -eu

# $1 is an awk expression for a star's magnitude.
make_clusters() {
  rm -rf sky
  "$PROGRAM" create sky
  "$PROGRAM" invent 400000 | awk '{ printf "%d %.7f %.7f %s\n", $1,
    $2 / 9000 + ($1 % 2 ? 201.7 : 201.49), $3 / 6000 + ($1 % 2 ? -47.5 : -46.97), '"$1"' }' |
    "$PROGRAM" load sky -
}

# Each takes under a second, so the limit leaves room for a slow machine.
guide() { timeout 20 "$PROGRAM" guide sky 201.49 -46.97 0 0.2 "$@"; }

make_clusters '$4'
for clear in 0.4 0.5 0.53 0.6; do
  test "$(guide --clear "$clear")" = '131984 201.5017768 -46.9798817 -4.932 0.0127365 140.9'
done

# Here nothing crowds any star of the first cluster, and all of the second are bright enough to.
make_clusters '($1 % 2 ? 5 : 10)'
test "$(guide --clear 0.5 --margin 0 -n 400000 | wc -l)" -eq 200000
