#!/bin/sh
# Searches damaged archives with the built program, $PROGRAM, on several numbers of threads. Each
# session has 60 blocks, so it's searched in three pieces. It runs in an empty folder.
set -e
. "$(dirname "$0")/helpers.sh"

"$PROGRAM" generate sound --sessions 4 --minutes 10
block_bytes=12030
header_bytes=$(($(wc -c < sound) - 4 * 60 * block_bytes))

# Makes the file practice, with damage in each block that's given as SESSION:PLACE.
damage() {
  cp sound practice
  for block in "$@"; do
    offset=$((header_bytes + ((${block%:*} - 1) * 60 + ${block#*:}) * block_bytes))
    printf DAMAGE | dd of=practice bs=1 seek=$offset conv=notrunc 2> /dev/null
  done
}

search() { "$PROGRAM" search practice --session 1 --at 0:22.60 --threshold 0.3; }
classify() { "$PROGRAM" classify practice b=1@0:22.60 --threshold 0.3; }
by_session() { "$PROGRAM" classify practice b=1@0:22.60 --threshold 0.3 --by-session; }
session_lines() { list_of "$1" | awk -v session="$2" '$1 == session'; }

for command in search classify by_session; do
  damage
  $command > whole

  # The first and last sessions, neighbours, one session twice, and every session. Block 24 is read
  # for two pieces.
  for blocks in '1:0 4:59' '2:59 3:0' '2:24 2:50' '1:30 2:23 3:48 4:1'; do
    # A damaged session gets what it would if its first damaged block were the only one.
    head -n 1 whole > expected
    for session in 1 2 3 4; do
      if first=$(printf '%s\n' $blocks | grep -m 1 "^$session:"); then
        damage "$first"
        $command > alone 2> /dev/null || true
        [ $command = by_session ] || session_lines alone $session
        place=${first#*:}
        echo "strokes: can't use the archive: session $session is damaged in the ten seconds from" \
          "$((place / 6)):$((place % 6))0.00"
      else
        session_lines whole $session
      fi
    done >> expected

    # With both streams in one file, each message comes where its session's list ends.
    damage $blocks
    for threads in $thread_counts; do
      code=0
      on_threads $threads $command > report 2>&1 || code=$?
      if [ $code != 1 ] || ! cmp -s expected report; then
        echo "$command with $blocks damaged, on $threads threads, has exit code $code and differs:"
        diff expected report | head
        exit 1
      fi
    done
  done
done
