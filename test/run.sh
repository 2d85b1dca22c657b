#!/bin/sh
# Tests the output and exit codes of the built program, $PROGRAM. It runs in an empty folder.
set -e

# Runs a command, saves what it prints in the files out and err, and checks its exit code.
expect_exit() {
  expected_code=$1
  shift
  code=0
  "$@" > out 2> err || code=$?
  if [ "$code" != "$expected_code" ]; then
    echo "$*: expected exit code $expected_code, but got $code: $(cat err)"
    exit 1
  fi
}

expect_text() {
  grep -qF -- "$2" "$1" || { echo "expected '$2' in $1, but got: $(cat "$1")"; exit 1; }
}

expect_exit 0 "$PROGRAM" generate practice --sessions 3 --minutes 2
expect_exit 0 "$PROGRAM" sessions practice
expect_text out '3 sessions, 36,000 samples'

expect_exit 0 "$PROGRAM" swings practice --session 1
expect_text out '0:22.60  backhand'
expect_exit 0 "$PROGRAM" search practice --session 1 --at 0:22.60
expect_text out '0:22.60     0.000'

expect_exit 2 "$PROGRAM" search practice --session 4 --at 0:22.60
expect_text err 'no such session'
expect_exit 1 "$PROGRAM" sessions missing
expect_text err 'no such file or folder'

expect_exit 0 "$PROGRAM" generate /dev/null --sessions 1
expect_exit 0 "$PROGRAM" --help
expect_text out usage

# A seed's archive never changes. This is the checksum of the one that the first release wrote.
expect_exit 0 "$PROGRAM" generate practice --sessions 3 --minutes 30 --seed 5
cksum < practice > out
expect_text out '639596035 6496232'
