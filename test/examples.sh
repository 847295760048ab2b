#!/bin/sh
# Runs the examples in README.md, from a folder inside the package. Each line that prints has its
# output in a comment.
set -eu

mkdir -p tmp
folder=$(mktemp -d tmp/examples.XXXXXX)
trap 'rm -rf "$folder"' EXIT

sed 's|acme/prorate|prorate|' README.md | awk -v folder="$folder" '
  /^```$/ { file = "" }
  file { print > file }
  /^```stet$/ { file = folder "/example" ++n ".stet" }'
for example in "$folder"/*.stet; do
  sed -n 's|.*Console\.print.*  // ||p' "$example" > "$folder/expected.txt"
  test -s "$folder/expected.txt"
  stet run "$example" > "$folder/printed.txt"
  diff "$folder/expected.txt" "$folder/printed.txt"
done
