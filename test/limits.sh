#!/bin/sh
# Runs the built program on the largest stroke that a file can hold: the largest force, from the
# earliest time to the latest, in the longest steps that the slowest rate allows.
set -eu

awk 'BEGIN {
  print "time,rower,force"
  print "-1e12,Ann,-1e9"
  for (time = -1e12 + 1.5e6; time < 1e12; time += 1.5e6) printf "%.0f,Ann,1e9\n", time
  print "1e12,Ann,-1e9"
}' > first.csv
cp first.csv second.csv

"$PROGRAM" --high 500000000 --low 0 --rate 0.000001 first.csv second.csv > report

# The first step is 1.5e6 s, and its last quarter is in the pull, at a mean of 0.75e9 N. The last
# step is 0.5e6 s, and its first half is, at 0.5e9 N. Between them are 1,999,998e6 s at 1e9 N.
figures='1999998625000.000 1000000000.0 1999998406250000000000.0 -'
cat > expected <<END
 1 -999998875000.000 $figures
 1 -999998875000.000 $figures
Ann 2 0 $figures
END
grep -e '^ ' -e '^Ann  ' report | tr -s ' ' | diff expected -
