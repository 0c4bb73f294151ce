#!/bin/sh
# Checks that README.md has each row that bench/limits.stet measures. It takes about two minutes, so
# run it by hand, from the project's top, after a change to the search, a model or the ranges.
set -eu

mkdir -p tmp
stet build bench/limits.stet -o tmp/limits
tmp/limits > tmp/limit_rates.md
test -s tmp/limit_rates.md

if grep -vxFf README.md tmp/limit_rates.md; then
  echo "README.md lacks the rows above." >&2
  exit 1
fi

echo "README.md has all the measured rates."
