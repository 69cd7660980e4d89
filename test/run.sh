#!/bin/sh
# Checks the exit codes of the built program, $PROGRAM. It runs in an empty folder.
set -e

"$PROGRAM" --help > out
grep -q usage out

code=0
"$PROGRAM" 2> err || code=$?
test "$code" = 2
