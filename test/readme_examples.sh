#!/bin/sh
# Checks that each of README.md's programs prints the text that's shown after it.
set -eu

mkdir -p tmp/readme
trap 'rm -rf tmp/readme' EXIT

# Prints the nth block of a language.
block() {
  awk -v fence="\`\`\`$1" -v n="$2" '/^```/ { is_in = $0 == fence && ++count == n; next } is_in' README.md
}

count=$(grep -c '^```stet$' README.md)
for n in $(seq "$count"); do
  block stet "$n" | sed 's|^import lab/|import |' > tmp/readme/main.stet
  stet run tmp/readme/main.stet > tmp/readme/printed < /dev/null
  test -s tmp/readme/printed
  block text "$n" | diff - tmp/readme/printed
done
