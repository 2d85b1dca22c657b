#!/bin/sh
# Tests what the built program, $PROGRAM, will generate over, with real links, pipes and devices.
# It runs in an empty folder.
set -e

mkdir folder folder/inner
refusal="it isn't an archive of strokes, so it won't be replaced"

# A run that waits to read, or simulates the largest archive, is stopped.
generate() {
  code=0
  timeout -k 5 20 "$PROGRAM" generate "$@" > out 2> err || code=$?
}

listing() { ls -AilR --full-time folder; }

expect_saved() {
  generate "$1" --sessions 1 --minutes 1
  [ "$code" = 0 ] || { echo "$1 wasn't saved, with exit code $code: $(cat err)"; exit 1; }
}

# Asks for the largest archive, and expects a refusal that leaves the folder as it was.
expect_refused() {
  listing > before
  generate "$1" --sessions 65535 --minutes 60000
  if [ "$code" != 1 ] || [ -s out ] || ! grep -qF -- "$2" err; then
    echo "$1: expected exit code 1 and '$2', but got $code: $(cat out err)"
    exit 1
  fi
  listing | diff before -
}

expect_saved archive

# A link is judged by the file that it leads to, however many links that takes.
echo 'Work on the backhand.' > folder/notes.txt
ln -s notes.txt folder/to_notes
ln -s ../to_notes folder/inner/to_link
for name in notes.txt to_notes inner/to_link; do
  expect_refused "folder/$name" "\"folder/$name\": $refusal"
done
echo 'Work on the backhand.' | cmp - folder/notes.txt

: > folder/empty
head -c 100 archive > folder/cut_short
for name in empty cut_short missing; do
  ln -s $name folder/to_$name
  expect_saved folder/to_$name
  [ -L folder/to_$name ]
  cmp archive folder/$name
done

ln -s nowhere/archive folder/to_nowhere
expect_refused folder/to_nowhere "it's a link that this program can't follow"

# A long file is judged by its start alone. This one is a hole, and takes no space.
truncate -s 100G folder/long
expect_refused folder/long "$refusal"
printf RACKET01 1<> folder/long
expect_saved folder/long
cmp archive folder/long

# Nobody writes to the pipe, and /dev/zero would read as a file that isn't an archive.
mkfifo folder/pipe
ln -s pipe folder/to_pipe
expect_refused folder/pipe "it's a pipe"
expect_refused folder/to_pipe "it's a pipe"
expect_refused /dev/zero "it's a pipe or a device"
expect_refused folder/inner "it's a folder"
