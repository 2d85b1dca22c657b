#!/bin/sh
# Runs the checks of test/agreement.sh, test/classify.sh and test/defaults.sh on ten million
# samples, which needs an optimised build.
# Run it in an empty folder, with the built program's path in PROGRAM.
set -e

SESSIONS=167 MINUTES=10 "$(dirname "$0")/../test/agreement.sh"
SESSIONS=167 MINUTES=10 "$(dirname "$0")/../test/classify.sh"
SESSIONS=167 "$(dirname "$0")/../test/defaults.sh"

# The most examples that classify takes.
examples=$("$PROGRAM" swings practice --session 1 | awk 'NR > 1 && NR <= 21 { print $2 "=1@" $1 }')
"$PROGRAM" classify practice $examples --by-session > report
grep -q '^every window  *200,002,540$' report
grep -q '^ *167  2024-03-21 .*  backhand$' report
