#!/bin/sh
# Checks that AGENTS.md, the guide for programmers, shows the way around the project.
set -eu

status=0
complain() {
  echo "AGENTS.md $1" >&2
  status=1
}

# A word is taken for a path if it has a slash, or ends as the project's files do.
paths=$(grep -oE '[[:alnum:]_./-]*[[:alnum:]/]' AGENTS.md |
  grep -E '/|.\.(stet|tests|sh|md)$' | sort -u)

for path in $paths; do
  test -s "$path" || complain "names $path, which is missing or empty"
done

# The map has each of the package's top files, and each folder of code. Build output is left out.
for place in *.stet $(dirname */*.stet */*.tests */*.sh | sort -u | sed 's|$|/|'); do
  case $place in tmp/ | out/ | dist/) continue ;; esac
  echo "$paths" | grep -q "^$place" || complain "leaves $place off its map"
done

# $1 is a programmer's job, and the rest are what the guide has to mention for it.
job_needs() {
  job=$1
  shift
  for words in "$@"; do
    grep -qF -- "$words" AGENTS.md || complain "doesn't mention '$words', for $job"
  done
}

job_needs "adding a public call" prorate.stet "stet doc first library" "claim for each rule"
job_needs "adding a law on trimming" laws/trimming.stet specs.stet lemmas.stet "naming rule"
job_needs "testing an older save" \
  tests/saved.tests tests/helpers.tests tests/save_texts.tests tests/model.tests
job_needs "editing an example" test/examples.sh slow/caller.sh "by hand"

exit $status
