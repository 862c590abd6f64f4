#!/bin/sh
# Takes backups just as README.md says to, while the built program changes the catalog.
set -eu
. "$(dirname "$0")/helpers.sh"

# The first indented lines under the heading are the recipe.
recipe=$(awk '/^## / { found = /^## Backups/ } found && /^    / { print; begun = 1; next } begun { exit }' \
  "$(dirname "$0")/../README.md")
if [ -z "$recipe" ]; then
  echo "README.md shows no way to take a backup" >&2
  exit 1
fi

back_up() {
  rm -rf backup
  eval "$recipe" > /dev/null
}

skycat create sky
skycat invent 300000 | skycat load sky -

# An operator adds stars without a pause, and notes each one once it's saved.
(
  number=1000000
  while [ ! -e stop ] && [ "$number" -lt 1020000 ]; do
    number=$((number + 1))
    skycat add sky "$number" $((number % 360)) $((number % 90)) 5
    echo "$number" >> saved
  done
) &
operator=$!
trap 'touch stop; wait' EXIT
until [ -s saved ]; do kill -0 "$operator"; done
for _ in 1 2 3 4 5; do
  last=$(tail -1 saved)
  back_up
  skycat check backup > /dev/null
  skycat show backup "$last" > /dev/null
done
touch stop
wait "$operator"

# A change that's saved only in the log is in the backup too.
(
  trap '' XFSZ
  ulimit -f 1000
  skycat mark sky 7 2> /dev/null
)
test -e sky/redo
back_up
skycat show backup 7 | grep -q unsteady

# A backup that's waiting during a restore copies the catalog that it locked, even through a link.
mv sky linked
ln -s linked sky
skycat create other
flock linked sh -c 'touch locked; sleep 2; rm sky; ln -s other sky' &
until [ -e locked ]; do :; done
back_up
test ! -L backup
skycat show backup 7 | grep -q unsteady
