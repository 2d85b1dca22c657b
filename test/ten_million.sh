#!/bin/sh
# Searches ten million samples with the built program, $PROGRAM. It runs in an empty folder.
set -e
. "$(dirname "$0")/helpers.sh"

"$PROGRAM" generate practice --sessions 167 --minutes 10
"$PROGRAM" search practice --session 1 --at 0:22.60 --threshold 0.1 > report
tail -n 11 report

grep -q ' 0:22.60  *0.000$' report
grep -q '^every window  *10,000,127$' report
grep -q ' in 167 sessions, 10,020,000 samples$' report

# Expects a search with the default options to list this many strokes.
expect_strokes() {
  last_line=$("$PROGRAM" search practice --session "$2" --at "$3" | tail -n 1)
  [ "${last_line%% *}" = "$1" ] || { echo "$2@$3: expected $1 strokes, but got $last_line"; exit 1; }
}

# 2,286 volleys were played. The second example is a soft one.
expect_strokes 2,286 1 5:26.90
expect_strokes 1,904 62 6:54.60

# A bad byte in session 2 hides only the rest of that session.
"$PROGRAM" search practice --session 1 --at 0:22.60 > sound
printf X | dd of=practice bs=1 seek=800000 conv=notrunc 2> /dev/null
code=0
"$PROGRAM" search practice --session 1 --at 0:22.60 > report 2> err || code=$?
[ "$code" = 1 ]
echo "strokes: can't use the archive: session 2 is damaged in the ten seconds from 1:00.00" | cmp - err
{ head -n 1 sound; list_of sound | awk 'NR <= 38 || $1 >= 3'; } | cmp - report
[ "$(wc -l < report)" -eq $((1 + 6128)) ]
