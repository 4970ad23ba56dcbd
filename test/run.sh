#!/bin/sh
# Tests the output and exit codes of the built program, $PROGRAM. It runs in an empty folder.
set -eu

# Runs a command, saves what it prints in the files out and err, and checks its exit code.
expect_exit() {
  expected_code=$1
  shift
  code=0
  "$@" > out 2> err || code=$?
  if [ "$code" != "$expected_code" ]; then
    echo "$*: expected exit code $expected_code, but got $code: $(cat err)"
    exit 1
  fi
}

expect_text() {
  grep -qF -- "$2" "$1" || { echo "expected '$2' in $1, but got: $(cat "$1")"; exit 1; }
}

examples=$(dirname "$0")/../examples
expect_exit 1 "$PROGRAM" "$examples/draft.csv" --ports SGSIN,AEJEA,NLRTM -o proposed.csv
diff "$examples/report.txt" out
diff "$examples/proposed.csv" proposed.csv

cp "$examples/draft.csv" draft.csv
expect_exit 2 "$PROGRAM" - --ports SGSIN,AEJEA,NLRTM -o draft.csv < draft.csv
expect_text err 'would overwrite the draft'
diff "$examples/draft.csv" draft.csv

expect_exit 2 "$PROGRAM" missing --ports A
expect_text err 'no such file or folder'

expect_exit 0 "$PROGRAM" --help
expect_text out usage
expect_text out '--min-saving N'
