#!/bin/sh
# Searches the longest session that an archive can hold: 1,000 hours, in a file of 4.3 GB.
# Run it in an empty folder, with the built program's path in PROGRAM.
set -e
. "$(dirname "$0")/../test/helpers.sh"
trap 'rm -f longest' EXIT

"$PROGRAM" generate longest --sessions 1 --minutes 60000
swings_played longest 1 | awk '$3 == "backhand" { print $2 }' > played
last=$(tail -n 1 played)

# The very last backhand matches itself exactly, and finds as many strokes as were played.
"$PROGRAM" search longest --session 1 --at "$last" > report
grep -q " $last  *0.000$" report
[ "$(list_of report | wc -l)" -eq "$(wc -l < played)" ]
tail -n 11 report

# One example sums that session up with the same strokes.
"$PROGRAM" classify longest "backhand=1@$last" --by-session > summary
[ "$(awk 'NR == 2 { print $3, $5, $6 }' summary)" = "$(wc -l < played) 0.000 $last" ]
