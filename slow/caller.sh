#!/bin/sh
# Adds the package to a new program, as a caller would, and runs the examples in README.md.
set -eu
. test/support/readme.sh

package=$PWD
program=$(mktemp -d)
trap 'rm -rf "$program"' EXIT
cd "$program"

stet new . tool empty
stet add "$package" acme/prorate > added.txt 2>&1
if grep -E 'could panic|may not terminate' added.txt; then exit 1; fi

check_examples . src/main.stet < "$package/README.md"
