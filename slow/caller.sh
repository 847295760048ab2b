#!/bin/sh
# Adds the package to a new program, as a caller would, and runs the examples in README.md.
set -eu

package=$PWD
program=$(mktemp -d)
trap 'rm -rf "$program"' EXIT
cd "$program"

stet new . tool empty
stet add "$package" acme/prorate > added.txt 2>&1
if grep -E 'could panic|may not terminate' added.txt; then exit 1; fi

# Each line that prints has its output in a comment.
awk '/^```$/ { file = "" } file { print > file } /^```stet$/ { file = "example" ++n ".txt" }' \
  "$package/README.md"
for example in example*.txt; do
  mv "$example" src/main.stet
  sed -n 's|.*Console\.print.*  // ||p' src/main.stet > expected.txt
  test -s expected.txt
  stet run src/main.stet > printed.txt
  diff expected.txt printed.txt
done
