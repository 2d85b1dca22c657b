#!/bin/sh
# Puts things in the way while the built program, $PROGRAM, generates an archive. It runs in an empty
# folder.
set -e

"$PROGRAM" generate archive --sessions 1 --minutes 1
echo 'Work on the backhand.' > notes
sessions=2

listing() { find top -name '.*' -prune -o ! -type d -exec ls -dil --full-time {} + | sort; }
unfinished() { find top -name '.*' -type f "$@" 2> /dev/null || true; }

# Runs the commands in $1, starts to generate top/folder/name, and pauses it to run those in $2. If
# the pause came too late, it tries again with a larger archive.
generate_around() {
  while :; do
    rm -rf top
    mkdir -p top/folder
    (cd top/folder; eval "$1")
    "$PROGRAM" generate top/folder/name --sessions $sessions > out 2> err &
    writer=$!
    while [ -z "$(unfinished)" ] && kill -0 $writer 2> /dev/null; do :; done
    kill -s STOP $writer 2> /dev/null || true

    # A session takes 721,800 bytes.
    is_early=$(unfinished -size -$((sessions * 721800))c)
    [ -z "$is_early" ] || (cd top/folder; eval "$2")
    listing > before
    kill -s CONT $writer 2> /dev/null || true
    code=0
    wait $writer || code=$?
    [ -z "$is_early" ] || return 0
    [ $code = 0 ] && [ $sessions -lt 1000 ] || { echo "couldn't pause it: $(cat err)"; exit 1; }
    sessions=$((sessions * 2))
  done
}

# Expects a refusal that leaves every file as it was, and no unfinished one.
expect_refused() {
  generate_around "$1" "$2"
  if [ $code != 1 ] || [ -s out ] || [ ! -s err ] || [ -n "$(unfinished)" ]; then
    echo "after '$1' and '$2', expected a refusal, but got $code: $(cat out err)"
    exit 1
  fi
  listing | diff before -
}

# Also expects the message that a new run gives at its start.
expect_refused_as_at_start() {
  expect_refused "$1" "$2"
  "$PROGRAM" generate top/folder/name --sessions 1 2>&1 | cmp - err
}

expect_saved() {
  generate_around "$1" "$2"
  [ $code = 0 ] || { echo "after '$1' and '$2', got $code: $(cat err)"; exit 1; }
  "$PROGRAM" sessions top/folder/name | grep -q "^$sessions sessions"
}

# Nobody writes to the pipes, so a run that read one would never end.
for before in : 'ln -s target name'; do
  name=$([ "$before" = : ] && echo name || echo target)
  for appear in 'cp ../../notes' mkfifo mkdir 'ln -s ../../notes' 'ln -s /dev/zero'; do
    expect_refused_as_at_start "$before" "$appear $name"
  done
  expect_saved "$before" "cp ../../archive $name"
  expect_saved "$before" ": > $name"
done
expect_refused_as_at_start : 'mkfifo pipe; ln -s pipe name'
expect_refused_as_at_start 'ln -s target name' 'rm name; cp ../../notes name'

# The notes are where the archive would go, though the name no longer leads there.
expect_refused 'ln -s target name' 'cp ../../notes target; rm name'
expect_refused 'ln -s target name' 'cp ../../notes target; ln -sf other name'
expect_refused : 'cp ../../notes name; mv ../folder ../moved'
echo 'Work on the backhand.' | cmp - notes
