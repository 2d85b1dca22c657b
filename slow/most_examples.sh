#!/bin/sh
# Classifies ten million samples with 20 examples, which is the most that classify takes.
# Run it in an empty folder, with the built program's path in PROGRAM.
set -e

"$PROGRAM" generate practice --sessions 167
examples=$("$PROGRAM" swings practice --session 1 | awk 'NR > 1 && NR <= 21 { print $2 "=1@" $1 }')
"$PROGRAM" classify practice $examples --by-session > report
grep -q '^every window  *200,002,540$' report
grep -q '^ *167  2024-03-21 .*  backhand$' report
