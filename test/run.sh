#!/bin/sh
# Checks the exit codes of the built program, $PROGRAM. It runs in an empty folder.
set -e

"$PROGRAM" --help > out
grep -q usage out

code=0
"$PROGRAM" 2> err || code=$?
test "$code" = 2

printf '5 5\n9 20\n30 12\n' > stars
mkdir folder
odd=$(printf 'caf\351.fits')
echo "not a frame" > "$odd"
code=0
"$PROGRAM" --csv --stars stars folder "$odd" > out 2> err || code=$?
test "$code" = 1
grep -q '^folder,no,,unreadable' out
LC_ALL=C grep -q "^$odd,no,,unreadable" out

# The list has to be text that --stars can read, whatever a frame's name is.
python3 -B -c 'import sys; sys.path.insert(0, sys.argv[1]); import sky
list(sky.write_night(".", sky.Camera(801, 603), [sky.Weather()]))' "$(dirname "$0")"
mv 001.fits "$odd"
"$PROGRAM" --list-stars "$odd" > list
grep -qF '# from caf\xe9.fits' list
"$PROGRAM" --stars list "$odd" > out
"$PROGRAM" "$odd" | cmp - out

code=0
"$PROGRAM" --list-stars "$odd" > /dev/full 2> err || code=$?
test "$code" = 3

code=0
"$PROGRAM" --stars stars folder > /dev/full 2> err || code=$?
test "$code" = 3
