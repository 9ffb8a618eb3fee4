#!/bin/sh
# A report that couldn't be written mustn't look like a success.
set -eu

if [ ! -w /dev/full ]; then
  echo "this system has no /dev/full" > "$SKIP_FILE"
  exit 0
fi

printf 'time,force\n0,0\n1,9\n2,0\n' > a.csv
status=0
"$PROGRAM" --high 4 --low 2 --rate 1 a.csv > /dev/full 2> errors || status=$?
[ "$status" = 1 ]
grep -qF 'strokes: the report is incomplete' errors
