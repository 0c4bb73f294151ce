#!/bin/sh
# Checks that the package adds cleanly to a new project, by README.md's command. `stet add` proves
# much of it again without proofs/found/, so it can fail where `stet prove` passes.
# It takes over a minute, so run it by hand, from the project's top, after a change to the package.
set -eu

package=$PWD
work=$(mktemp -d)
trap 'rm -rf "$work"' EXIT

# A new user has no proofs in their cache.
export STET_CACHE="$work/cache"

cd "$work"
stet new app tool empty
cd app
stet add "$package" lab/cellmend

echo "The package adds cleanly."
