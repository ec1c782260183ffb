#!/bin/sh
# Tests the output and exit codes of the built program, $PROGRAM. It runs in an empty folder.
set -eu

# Runs a command, saves what it prints in the files out and err, and checks its exit code.
expect_exit() {
  expected_code=$1
  shift
  code=0
  "$@" > out 2> err || code=$?
  if [ "$code" != "$expected_code" ]; then
    echo "$*: expected exit code $expected_code, but got $code: $(cat err)"
    exit 1
  fi
}

expect_text() {
  grep -qF -- "$2" "$1" || { echo "expected '$2' in $1, but got: $(cat "$1")"; exit 1; }
}

printf 'page,line\n1,5\n2,8\n' > ann.csv
cp ann.csv bob.csv
expect_exit 1 "$PROGRAM" ann.csv bob.csv --ceiling 4
expect_text out '66.66%'
expect_exit 0 "$PROGRAM" ann.csv bob.csv --ceiling 4 --confidence 66%
expect_text err 'typos: warning: bob.csv has the same marks as ann.csv'

# A warning that can't be written doesn't change the exit code.
"$PROGRAM" ann.csv bob.csv --ceiling 4 --confidence 66% > out 2> /dev/full

ln ann.csv link.csv
expect_exit 2 "$PROGRAM" ann.csv link.csv --ceiling 4
expect_text err 'are the same file'

expect_exit 2 "$PROGRAM" missing.csv --ceiling 4
expect_text err 'no such file or folder'

expect_exit 0 "$PROGRAM" --help
expect_text out usage
