#!/bin/sh
# Checks that README.md's programs print what it says.
set -eu

mkdir -p tmp/readme
trap 'rm -rf tmp/readme' EXIT

# Runs the nth program, and compares what it prints with the standard input.
run_example() {
  awk -v n="$1" '/^```/ { is_in = /stet/ && ++count == n; next } is_in' README.md |
    sed 's|^import lab/|import |' > tmp/readme/main.stet
  stet run tmp/readme/main.stet > tmp/readme/printed < /dev/null
  diff - tmp/readme/printed
}

run_example 1 <<END
400 received
401 received
401 repaired
401 received
900 received
901 received
END

run_example 2 <<END
failed, with 3 above
reading 3 was 600 to 600: above
END

run_example 3 <<END
charging: passed, 3 within, 0 above
discharging: passed, 3 within, 1 above
the cell: passed
END
