#!/bin/sh
# Runs the built program on a club's season, with a file for each rower's piece. That takes well
# under a second, unless the time grows with the square of the number of files.
set -eu

awk 'BEGIN {
  for (piece = 1; piece <= 5000; piece++) {
    print "time,rower,force\n0,Ann,0\n1,Ann,4\n2,Ann,6\n3,Ann,2\n4,Ann,0" > (piece ".csv")
    close(piece ".csv")
  }
}'

ulimit -t 10
"$PROGRAM" --high 4 --low 2 --rate 1 *.csv > report
echo 'Ann 5000 0 2.000 6.0 9.0 -' > expected
tail -n 1 report | tr -s ' ' | diff expected -

"$PROGRAM" --high 4 --low 2 --rate 1 --pieces *.csv > report
[ "$(grep -c '^Outside pieces in' report)" = 5000 ]

"$PROGRAM" --high 4 --low 2 --rate 1 --pieces --min-strokes 1000 --same-clock *.csv > report
echo 'Ann 5000 0 2.000 6.0 9.0 - 100.0' > expected
tail -n 1 report | tr -s ' ' | diff expected -
