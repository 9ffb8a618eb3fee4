#!/bin/sh
# A line that's too long is refused without reading it all, since it may not fit in memory.
set -eu

status=0
{ printf 'time,force\n0,0\n'; head -c 100000000 /dev/zero && touch all_read; } |
  "$PROGRAM" --high 4 --low 2 --rate 1 /dev/stdin 2> errors || status=$?
[ "$status" = 1 ]
echo 'strokes: /dev/stdin: line 3: a row is too long' | diff - errors
if [ -e all_read ]; then
  echo "the whole line was read"
  exit 1
fi
