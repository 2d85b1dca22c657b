#!/bin/sh
# Checks that a coach can trust the default options of the built program, $PROGRAM, whichever swing
# is the example. It runs in an empty folder.
set -e
. "$(dirname "$0")/helpers.sh"

sessions=${SESSIONS:-6}
"$PROGRAM" generate practice --sessions "$sessions"
swings_played practice "$sessions" > played

# The examples of each kind are its slowest, quickest, softest and hardest swings, and four more
# from across the archive.
for kind in serve forehand backhand slice volley; do
  grep " $kind " played > own
  for column in 4 5; do sort -n -k "$column,$column" own | sed -n '1p; $p'; done
  awk -v step=$(($(wc -l < own) / 4)) 'NR % step == 0' own | head -n 4
done > examples
[ "$(wc -l < examples)" -eq 40 ]

# A listed stroke is a swing's if it's within 0.25 s of the contact. No threshold suits every
# example, so a list may miss one swing in 100, or one volley in 4, and 1 in 100 may be wrong.
check() {
  list_of report | awk -v kind="$1" -v request="$2" '
    function sample(time) {
      split(time, part, /[:.]/)
      return 6000 * part[1] + 100 * part[2] + part[3]
    }
    NR == FNR { if ($3 == kind) { unlisted[$1, sample($2)]; played++ }; next }
    {
      listed++
      middle = sample($3)
      for (at = middle - 25; at <= middle + 25; at++)
        if (($1, at) in unlisted) { delete unlisted[$1, at]; found++; break }
    }
    END {
      if (found >= (kind == "volley" ? 0.75 : 0.99) * played && found >= 0.99 * listed) exit
      print request " lists " listed + 0 " strokes, with " found + 0 " of the " played " " kind "s"
      exit 1
    }' played -
}

code=0
while read -r session time kind _; do
  "$PROGRAM" search practice --session "$session" --at "$time" > report
  check "$kind" "search at $session@$time" || code=1
  "$PROGRAM" classify practice "$kind=$session@$time" > report
  check "$kind" "classify at $session@$time" || code=1
done < examples
exit $code
