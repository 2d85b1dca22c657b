#!/bin/sh
# Checks the built program, $PROGRAM, against itself on other numbers of threads, against its
# exhaustive search, and against what was played. It runs in an empty folder.
set -e
. "$(dirname "$0")/helpers.sh"

sessions=${SESSIONS:-2}
"$PROGRAM" generate practice --sessions "$sessions" --minutes "${MINUTES:-5}"

find_backhands() { "$PROGRAM" search practice --session 1 --at 0:22.60 "$@"; }

# The archive is the same on any number of threads.
for threads in $thread_counts; do
  on_threads $threads "$PROGRAM" generate again --sessions "$sessions" --minutes "${MINUTES:-5}"
  cmp again practice
done

# The whole report, with its counts, is the same on any number of threads.
find_backhands > report
expect_on_any_threads report find_backhands

# Pruning loses nothing, whether the threshold is tight or loose.
for threshold in 0.15 0.4 0.6 0.9; do
  find_backhands --threshold $threshold > pruned
  find_backhands --threshold $threshold --exhaustive > exhaustive
  list_of pruned > pruned_strokes
  [ -s pruned_strokes ]
  list_of exhaustive | cmp - pruned_strokes
done

# The strokes are exactly the backhands that the simulator played, each within 0.25 s of its contact.
swings_played practice "$sessions" > played
awk '$3 == "backhand"' played > backhands
list_of report | awk '{ print $1, $3, "backhand" }' | expect_played backhands
