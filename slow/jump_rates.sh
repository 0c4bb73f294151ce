#!/bin/sh
# Checks that README.md has each row that bench/jumps.stet measures. It takes about twenty minutes
# on four cores, so run it by hand, from the project's top, after a change to the search or a model.
set -eu

mkdir -p tmp
stet build bench/jumps.stet -o tmp/jumps
tmp/jumps > tmp/jump_rates.md
test -s tmp/jump_rates.md

if grep -vxFf README.md tmp/jump_rates.md; then
  echo "README.md lacks the rows above." >&2
  exit 1
fi

echo "README.md has all the measured rates."
