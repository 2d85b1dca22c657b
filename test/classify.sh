#!/bin/sh
# Checks the built program's classify against itself on other numbers of threads, against its
# exhaustive run, against separate searches and against what was played. The program is $PROGRAM,
# and this runs in an empty folder.
set -e
. "$(dirname "$0")/helpers.sh"

sessions=${SESSIONS:-2}
"$PROGRAM" generate practice --sessions "$sessions" --minutes "${MINUTES:-6}"

examples='slice=1@0:04.08 forehand=1@0:06.79 backhand=1@0:22.60 serve=1@0:35.76 volley=1@5:26.90'
classify() { "$PROGRAM" classify practice --threshold 0.8 "$@"; }

# The whole report is the same on any number of threads.
classify $examples > report
classify $examples --by-session > summaries
expect_on_any_threads report classify $examples
expect_on_any_threads summaries classify $examples --by-session

# Pruning loses nothing, and the examples' order changes no time or distance.
list_of report > strokes
classify $examples --exhaustive > exhaustive
list_of exhaustive | cmp - strokes
classify $(printf '%s\n' $examples | sort) > reordered
cut -c 1-42 strokes > unnamed
list_of reordered | cut -c 1-42 | cmp - unnamed

# The session lines count the strokes that are listed.
awk '{ count[$1 " " $5]++ } END { for (key in count) print key, count[key] }' strokes | sort > counts
list_of summaries | awk '$3 > 0 { print $1, $7, $3 }' | sort | cmp - counts

# Every removal but the overlaps is the sum of the separate searches'.
removals() {
  tr -d , | awk -F '  +' '
    /%/ && !/^overlap/ { removed[$1] += $2 }
    END { for (stage in removed) print stage, removed[stage] }' | sort
}
for example in $examples; do
  "$PROGRAM" search practice --threshold 0.8 --session 1 --at "${example#*@}"
done | removals > separate
[ "$(wc -l < separate)" -eq 6 ]
removals < report | cmp - separate

# Short examples give some swings two lines. --apart keeps every stroke its distance, on any number
# of threads and without pruning, and changes no removal but the overlaps.
crowded() {
  list_of "$1" | tr -d . | awk '
    { split($3, part, ":"); time = 6000 * part[1] + part[2] }
    $1 == session && time - last < 150 { count++ }
    { session = $1; last = time }
    END { print count + 0 }'
}
short="$examples --length 0.3"
classify $short > together
classify $short --apart 1.5 > apart
[ "$(crowded together)" -gt 0 ]
[ "$(crowded apart)" -eq 0 ]
expect_on_any_threads apart classify $short --apart 1.5
list_of apart > spaced
[ -s spaced ]
classify $short --apart 1.5 --exhaustive > exhaustive
list_of exhaustive | cmp - spaced
removals < together > usual
removals < apart | cmp - usual

# Each swing that the simulator played is listed once within 0.25 s of its contact, under its kind.
# A few other movements come within 0.8 of an example too, as a search shows, but none within 0.6.
swings_played practice "$sessions" > played
awk '$4 <= 0.6 { print $1, $3, $5 }' strokes | expect_played played
