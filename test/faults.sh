#!/bin/sh
# Runs the built program on two hours of a four at 100 Hz, in which three sensors have a fault. The
# faults are listed, and leave everyone with the same means and rate.
set -eu

# The pulls are those of practice.sh. Bo's zero drifts up by 60 N for 30 s, which joins 12 pulls.
# Cy knocks the oar in every tenth recovery. Di's sensor works only from 10 s to the first hour's end.
awk 'BEGIN {
  print "time,rower,force"
  for (tick = 0; tick <= 720000; tick++) {
    time = sprintf("%d.%02d", tick / 100, tick % 100)
    phase = tick % 250
    force = phase <= 50 ? phase * 10 : phase <= 100 ? (100 - phase) * 10 : 0
    print time ",Ann," force
    print time ",Bo," (tick >= 2000 && tick < 5000 ? force + 60 : force)
    print time ",Cy," (tick % 2500 == 180 ? 120 : force)
    print time ",Di," (tick >= 1000 && tick <= 360000 ? force : "NaN")
  }
}' > four.csv

"$PROGRAM" --high 100 --low 50 --rate 100 four.csv > report

for counts in 'Ann 2880 0' 'Bo 2868 1' 'Cy 2880 288' 'Di 1436 0'; do
  echo "$counts 0.850 500.0 243.8 24.0"
done > expected
tail -n 4 report | tr -s ' ' | diff expected -
grep -qF 'left out: too long, at 29.952 s' report
[ "$(grep -cF 'left out: too short, at 0.008 s' report)" = 288 ]

printf 'No force %s s. Check the sensor.\n' 'before 10.000' 'after 3600.000' > expected
grep '^No force' report | diff expected -
