#!/bin/sh
# Tests the built program, $PROGRAM, with real files and pipes. It runs in an empty folder.
set -eu

echo 'heavy rain 8 10 20 100' > counts
"$PROGRAM" counts counts | grep -q '1  heavy  rain  *19.3910  2.37827e-5  attract'
"$PROGRAM" counts < counts | grep -q 19.3910
"$PROGRAM" --help | grep -q usage

# Output that couldn't be written mustn't look like success.
if [ -e /dev/full ] && "$PROGRAM" counts counts > /dev/full 2> errors; then
  echo "a full disk went unnoticed"
  exit 1
fi
