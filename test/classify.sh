#!/bin/sh
# Checks the built program's classify against itself on other numbers of threads, against its
# exhaustive run, against separate searches and against what was played. The program is $PROGRAM,
# and this runs in an empty folder.
set -e

sessions=${SESSIONS:-2}
"$PROGRAM" generate practice --sessions "$sessions" --minutes "${MINUTES:-6}"

examples='slice=1@0:04.08 forehand=1@0:06.79 backhand=1@0:22.60 serve=1@0:35.76 volley=1@5:26.90'
classify() { "$PROGRAM" classify practice --threshold 0.8 "$@"; }
listing() { sed '1d; /^$/,$d' "$1"; }

# The whole report is the same on any number of threads.
classify $examples > report
classify $examples --by-session > summaries
for threads in 1 3 8; do
  (export STET_CORES=$threads; classify $examples) | cmp - report
  (export STET_CORES=$threads; classify $examples --by-session) | cmp - summaries
done

# Pruning loses nothing, and the examples' order changes no time or distance.
listing report > strokes
classify $examples --exhaustive > exhaustive
listing exhaustive | cmp - strokes
classify $(printf '%s\n' $examples | sort) > reordered
cut -c 1-42 strokes > unnamed
listing reordered | cut -c 1-42 | cmp - unnamed

# The session lines count the strokes that are listed.
awk '{ count[$1 " " $5]++ } END { for (key in count) print key, count[key] }' strokes | sort > counts
listing summaries | awk '$3 > 0 { print $1, $7, $3 }' | sort | cmp - counts

# Every removal but the overlaps is the sum of the separate searches'.
removals() {
  tr -d , | awk -F '  +' '
    /%/ && !/^overlap/ { removed[$1] += $2 }
    END { for (stage in removed) print stage, removed[stage] }' | sort
}
for example in $examples; do
  "$PROGRAM" search practice --threshold 0.8 --session 1 --at "${example#*@}"
done | removals > separate
[ "$(wc -l < separate)" -eq 6 ]
removals < report | cmp - separate

# Short examples give some swings two lines. --apart keeps every stroke its distance, on any number
# of threads and without pruning, and changes no removal but the overlaps.
crowded() {
  listing "$1" | tr -d . | awk '
    { split($3, part, ":"); time = 6000 * part[1] + part[2] }
    $1 == session && time - last < 150 { count++ }
    { session = $1; last = time }
    END { print count + 0 }'
}
short="$examples --length 0.3"
classify $short > together
classify $short --apart 1.5 > apart
[ "$(crowded together)" -gt 0 ]
[ "$(crowded apart)" -eq 0 ]
for threads in 1 3 8; do
  (export STET_CORES=$threads; classify $short --apart 1.5) | cmp - apart
done
listing apart > spaced
[ -s spaced ]
classify $short --apart 1.5 --exhaustive > exhaustive
listing exhaustive | cmp - spaced
removals < together > usual
removals < apart | cmp - usual

# Each swing that the simulator played is listed once within 0.25 s of its contact, under its kind.
# A few other movements come within 0.8 of an example too, as a search shows, but none within 0.6.
for session in $(seq "$sessions"); do
  "$PROGRAM" swings practice --session "$session" > swings
  awk -v session="$session" 'NR > 1 { print session, $1, $2 }' swings
done > played
awk '$4 <= 0.6 { print $1, $3, $5 }' strokes | paste -d ' ' played - | awk '
  function seconds(time) { split(time, part, ":"); return 60 * part[1] + part[2] }
  NF != 6 || $1 != $4 || $3 != $6 || (seconds($2) - seconds($5)) ^ 2 > 0.25 ^ 2 {
    print "played and found differ:", $0
    exit 1
  }'
