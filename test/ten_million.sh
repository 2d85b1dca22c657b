#!/bin/sh
# Searches ten million samples with the built program, $PROGRAM. It runs in an empty folder.
set -e

"$PROGRAM" generate practice --sessions 167 --minutes 10
"$PROGRAM" search practice --session 1 --at 0:22.60 --threshold 0.1 > report
tail -n 11 report

grep -q ' 0:22.60  *0.000$' report
grep -q '^every window  *10,000,127$' report
grep -q ' in 167 sessions, 10,020,000 samples$' report
