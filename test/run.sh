#!/bin/sh
# Tests the built program, $PROGRAM, on hand-written bytes. It runs in an empty folder.
set -eu

# One frame of one pixel, which is a NaN.
printf 'GSC1\001\000\000\176' > blank.gsc
test "$("$PROGRAM" blank.gsc)" = 'frame=1 excluded=1'

# A header that promises 8 GB is refused, from a file or a pipe.
printf 'GSC1\377\377\000\000' > short.gsc
code=0
"$PROGRAM" short.gsc 2> err || code=$?
test "$code" = 1
grep -q 'is cut short' err
code=0
cat short.gsc | "$PROGRAM" 2> err || code=$?
test "$code" = 1
grep -q 'is cut short' err
