#!/bin/sh
# Runs the built program on ten minutes at 24 strokes a minute, with a rest of five in the middle.
# Bo loses a sample in the rest and Ann doesn't, which makes no difference to the averages.
set -eu

# The pulls are those of practice.sh.
awk 'BEGIN {
  print "time,rower,force"
  for (tick = 0; tick <= 90000; tick++) {
    phase = tick % 250
    force = phase <= 50 ? phase * 10 : phase <= 100 ? (100 - phase) * 10 : 0
    if (tick >= 30000 && tick < 60000) force = 0
    printf "%d.%02d,Ann,%d\n", tick / 100, tick % 100, force
    if (tick != 45000) printf "%d.%02d,Bo,%d\n", tick / 100, tick % 100, force
  }
}' > outing.csv

"$PROGRAM" --high 100 --low 50 --rate 100 outing.csv > report

for rower in Ann Bo; do echo "$rower 240 0 0.850 500.0 243.8 24.0"; done > expected
tail -n 2 report | tr -s ' ' | diff expected -
