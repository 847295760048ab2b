#!/bin/sh
# Runs the examples in README.md, from a folder inside the package.
set -eu
. test/support/readme.sh

mkdir -p tmp
folder=$(mktemp -d tmp/examples.XXXXXX)
trap 'rm -rf "$folder"' EXIT

sed 's|acme/prorate|prorate|' README.md | check_examples "$folder" "$folder/example.stet"
