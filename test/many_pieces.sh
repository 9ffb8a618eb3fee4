#!/bin/sh
# Runs the built program on 50,000 pieces with a tap after each. That takes about a second, unless
# the time grows with the pieces times the strokes.
set -eu

# In each 28 s, both rowers pull at 1 and 3 s, and Bo taps at 15 s.
awk 'BEGIN {
  print "time,rower,force"
  for (time = 0; time < 28 * 50000; time++) {
    phase = time % 28
    is_pull = phase == 1 || phase == 3
    printf "%d,Ann,%d\n%d,Bo,%d\n", time, is_pull * 400, time, (is_pull || phase == 15) * 200
  }
}' > outing.csv

ulimit -t 20
"$PROGRAM" --high 100 --low 50 --rate 1 --pieces --min-strokes 2 outing.csv > report

[ "$(tr -s ' ' < report | grep -cxF 'Bo 2 0 1.250 200.0 168.8 30.0 43.9')" = 50000 ]
grep -qxF 'Piece 50000 in outing.csv: 1399972.250 to 1399974.500 s' report
printf 'Ann 0 0 - - - -\nBo 50000 0 1.250 200.0 168.8 -\n' > expected
tail -n 2 report | tr -s ' ' | diff expected -
