#!/bin/sh
# Runs the example in README.md, and expects just the output that it shows.
set -eu
. "$(dirname "$0")/helpers.sh"

awk '/^## / { found = /^## Getting started/ } found && sub(/^    /, "")' \
  "$(dirname "$0")/../README.md" > shown
test -s shown

sed -n 's/^\$ //p' shown | while IFS= read -r command; do
  printf '$ %s\n' "$command"
  eval "$command" < /dev/null 2>&1 || echo "failed with $?"
done | diff shown -
