#!/bin/sh
# Stops the built program, $PROGRAM, while it writes an archive. It runs in an empty folder.
set -e

mkdir folder
"$PROGRAM" generate folder/practice --sessions 1 --minutes 1
cp folder/practice before

for signal_and_code in INT:130 TERM:143 HUP:129; do
  signal=${signal_and_code%:*}

  # A background job would ignore INT, but `timeout` passes it on.
  timeout -s KILL 50 "$PROGRAM" generate folder/practice --sessions 520 --minutes 90 &
  writer=$!
  while [ "$(ls -A folder)" = practice ] && kill -0 $writer; do sleep 0.01; done
  kill -s "$signal" $writer
  code=0
  wait $writer || code=$?

  if [ "$code" != "${signal_and_code#*:}" ] || [ "$(ls -A folder)" != practice ]; then
    echo "after $signal, the exit code is $code and the folder has:" $(ls -A folder)
    exit 1
  fi
  cmp before folder/practice
done
