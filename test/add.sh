#!/bin/sh
# Adds the package to an empty program, as a user would, and expects no warning of a guard, a panic
# or a loop that may not end.
set -eu

package=$PWD
scratch=$(mktemp -d)
trap 'rm -rf "$scratch"' EXIT
cd "$scratch"
stet new app tool empty > /dev/null
cd app
stet add "$package" you/delimited > ../said 2>&1 || { cat ../said; exit 1; }
if grep -E 'guard|panic|terminate' ../said; then exit 1; fi
