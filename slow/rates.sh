#!/bin/sh
# Checks that MEASUREMENTS.md has each row that the programs in bench/ measure. Run it by hand, from
# the project's top, after a change to the search, a model or the ranges.
#
# To run only some, name them, as in `slow/rates.sh limits weak_runs`. On four cores those two take
# about two minutes each, and jumps takes about twenty.
set -eu

[ $# -gt 0 ] || set -- limits weak_runs jumps

mkdir -p tmp
for name in "$@"; do
  stet build "bench/$name.stet" -o "tmp/$name"
  "tmp/$name" > "tmp/$name.md"
  test -s "tmp/$name.md"

  if grep -vxFf MEASUREMENTS.md "tmp/$name.md"; then
    echo "MEASUREMENTS.md lacks the rows above." >&2
    exit 1
  fi

  echo "MEASUREMENTS.md has all the rates that bench/$name.stet measures."
done
