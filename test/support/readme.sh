# For test/examples.sh and slow/caller.sh, which run README.md's examples in different places.

# Reads the README from standard input, and runs each Stet example in it as the file $2. Each line
# that prints has its output in a comment. $1 is a folder for scratch files.
check_examples() {
  awk -v folder="$1" '
    /^```$/ { file = "" }
    file { print > file }
    /^```stet$/ { file = folder "/example" ++n ".txt" }'
  for example in "$1"/example*.txt; do
    mv "$example" "$2"
    sed -n 's|.*Console\.print.*  // ||p' "$2" > "$1/expected.txt"
    test -s "$1/expected.txt"
    stet run "$2" > "$1/printed.txt"
    diff "$1/expected.txt" "$1/printed.txt"
  done
}
