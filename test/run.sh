#!/bin/sh
# Runs the built program, $PROGRAM, in an empty folder.
set -eu

echo 'try U9 tempo on timers' | "$PROGRAM" > out
grep -q 'U9 tempo  *0  *8$' out
