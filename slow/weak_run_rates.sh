#!/bin/sh
# Checks that README.md has each row that bench/weak_runs.stet measures. It takes about two minutes, so
# run it by hand, from the project's top, after a change to the search, a model or the ranges.
set -eu

mkdir -p tmp
stet build bench/weak_runs.stet -o tmp/weak_runs
tmp/weak_runs > tmp/weak_run_rates.md
test -s tmp/weak_run_rates.md

if grep -vxFf README.md tmp/weak_run_rates.md; then
  echo "README.md lacks the rows above." >&2
  exit 1
fi

echo "README.md has all the measured rates."
