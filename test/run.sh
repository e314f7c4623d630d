#!/bin/sh
# Tests the built program, $PROGRAM, on hand-written bytes. It runs in an empty folder.
set -eu

# One frame of one pixel, which is a NaN.
printf 'GSC1\001\000\000\176' > blank.gsc
test "$("$PROGRAM" -s 4000 -w 3 blank.gsc)" = 'frame=1 status=blank x=- y=- flux=- window=- excluded=1'

# A header that promises 8 GB is refused, from a file or a pipe.
printf 'GSC1\377\377\000\000' > short.gsc
code=0
"$PROGRAM" -s 4000 -w 3 short.gsc 2> err || code=$?
test "$code" = 1
grep -q 'is cut short' err
code=0
cat short.gsc | "$PROGRAM" -s 4000 -w 3 2> err || code=$?
test "$code" = 1
grep -q 'is cut short' err

# A list can come from a pipe, but not from a folder.
printf 'GSC1\001\000\000\074' > one.gsc
"$PROGRAM" --find-bad 1 blank.gsc | "$PROGRAM" -s 4000 -w 3 --bad-pixels /dev/stdin one.gsc > lines
test "$(cat lines)" = 'frame=1 status=blank x=- y=- flux=- window=- excluded=0 removed=1'
code=0
"$PROGRAM" -s 4000 -w 3 --bad-pixels . one.gsc > lines 2> err || code=$?
test "$code" = 2
test ! -s lines

# A frame's line comes out while the camera's pipe is still open.
mkfifo camera guider
"$PROGRAM" -s 4000 -w 3 < camera > guider &
exec 3> camera 4< guider
cat blank.gsc >&3
timeout 20 head -n 1 <&4 | grep -q '^frame=1 status=blank'
exec 3>&-
wait $!
