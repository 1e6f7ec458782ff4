#!/bin/sh
# Tests the built program, $PROGRAM, with real files and pipes. It runs in an empty folder.
set -eu

echo 'heavy rain 8 10 20 100' > counts
"$PROGRAM" counts counts | grep -q '1  heavy  rain  *19.3910  2.37827e-5  attract'
"$PROGRAM" counts < counts | grep -q 19.3910
"$PROGRAM" --help | grep -q usage

# The warning about totals comes first, so that `| head` can't lose it.
printf 'a b 1 1 1 10\nc d 1 1 1 1' | "$PROGRAM" counts > both 2>&1
head -n 1 both | grep -q 'line 2: warning'

# Output that couldn't be written mustn't look like success.
if [ -e /dev/full ] && "$PROGRAM" counts counts > /dev/full 2> errors; then
  echo "a full disk went unnoticed"
  exit 1
fi
