#!/bin/sh
# Checks the built program, $PROGRAM, against itself on other numbers of threads, against its
# exhaustive search, and against what was played. It runs in an empty folder.
set -e

sessions=${SESSIONS:-2}
"$PROGRAM" generate practice --sessions "$sessions" --minutes "${MINUTES:-5}"

find_backhands() { "$PROGRAM" search practice --session 1 --at 0:22.60 "$@"; }
listing() { sed '1d; /^$/,$d' "$1"; }

# The archive is the same on any number of threads.
for threads in 1 3 8; do
  STET_CORES=$threads "$PROGRAM" generate again --sessions "$sessions" --minutes "${MINUTES:-5}"
  cmp again practice
done

# The whole report, with its counts, is the same on any number of threads.
find_backhands > report
for threads in 1 3 8; do
  (export STET_CORES=$threads; find_backhands) | cmp - report
done

# Pruning loses nothing, whether the threshold is tight or loose.
for threshold in 0.15 0.4 0.6 0.9; do
  find_backhands --threshold $threshold > pruned
  find_backhands --threshold $threshold --exhaustive > exhaustive
  listing pruned > pruned_strokes
  [ -s pruned_strokes ]
  listing exhaustive | cmp - pruned_strokes
done

# The strokes are exactly the backhands that the simulator played, each within 0.25 s of its contact.
for session in $(seq "$sessions"); do
  "$PROGRAM" swings practice --session "$session" > swings
  awk -v session="$session" '$2 == "backhand" { print session, $1 }' swings
done > played
listing report | awk '{ print $1, $3 }' | paste -d ' ' played - | awk '
  function seconds(time) { split(time, part, ":"); return 60 * part[1] + part[2] }
  NF != 4 || $1 != $3 || (seconds($2) - seconds($4)) ^ 2 > 0.25 ^ 2 {
    print "played and found differ:", $0
    exit 1
  }'
