#!/bin/sh
# Runs the built program on the largest pull that a file can hold: the largest force, from the
# earliest time to the latest, in the longest steps that the slowest rate allows.
set -eu

awk 'BEGIN {
  print "time,rower,force"
  print "-1e12,Ann,-1e9"
  for (time = -1e12 + 1.5e6; time < 1e12; time += 1.5e6) printf "%.0f,Ann,1e9\n", time
  print "1e12,Ann,-1e9"
}' > first.csv
cp first.csv second.csv

"$PROGRAM" --high 500000000 --low 0 --rate 0.000001 first.csv second.csv > report

# The first step is 1.5e6 s, and its last quarter is in the pull. The last step is 0.5e6 s, and its
# first half is. Between them are 1,999,998e6 s.
cat > expected <<END
 1 -999998500000.000 - - - - left out: too long, at 1999998625000.000 s
 1 -999998500000.000 - - - - left out: too long, at 1999998625000.000 s
Ann 0 2 - - - -
END
grep -e '^ ' -e '^Ann  ' report | tr -s ' ' | diff expected -

# Then the shortest and the longest strokes that count, at that force, with a sample each
# microsecond. Each begins a microsecond before its first sample, at 0.5e9 N, and ends at its last.
awk 'BEGIN {
  print "time,rower,force"
  for (tick = 0; tick <= 5100002; tick++) {
    is_up = tick != 0 && tick != 100001 && tick != 5100002
    printf "%de-6,Ann,%s\n", tick, is_up ? "1e9" : "-1e9"
  }
}' > dense.csv

"$PROGRAM" --high 500000000 --low 0 --rate 1000000 dense.csv > report

cat > expected <<END
 1 0.000 0.100 1000000000.0 99999750.0 -
 2 0.100 5.000 1000000000.0 4999999750.0 600.0
Ann 2 0 2.550 1000000000.0 2549999750.0 600.0
END
grep -e '^ ' -e '^Ann  ' report | tr -s ' ' | diff expected -
