#!/bin/sh
# Runs the built program on a whole practice: eight rowers for two hours at 100 Hz, which is nearly
# six million readings.
set -eu

# Every 2.5 s there's a triangular pull, 1 s wide and 500 N high. It's above 100 N from 0.1 s and
# below 50 N from 0.95 s, so it lasts 0.85 s, and its impulse is 250 - 5 - 1.25 = 243.75 N·s.
# The recording starts and ends at a peak, and seat 3 loses one sample in the middle of a pull.
awk 'BEGIN {
  print "time,rower,force"
  for (tick = 50; tick <= 720050; tick++) {
    phase = tick % 250
    force = phase <= 50 ? phase * 10 : phase <= 100 ? (100 - phase) * 10 : 0
    for (seat = 1; seat <= 8; seat++) {
      if (seat == 3 && tick == 1030) continue
      printf "%d.%02d,seat%d,%d\n", tick / 100, tick % 100, seat, force
    }
  }
}' > practice.csv

"$PROGRAM" --high 100 --low 50 --rate 100 practice.csv > report

for seat in 1 2 3 4 5 6 7 8; do
  if [ "$seat" = 3 ]; then counts='2878 3'; else counts='2879 2'; fi
  echo "seat$seat $counts 0.850 500.0 243.8 24.0"
done > expected
tail -n 8 report | tr -s ' ' | diff expected -
grep -qF 'left out: gap from 10.290 to 10.310 s' report
if grep -q '^Most samples' report; then exit 1; fi

# At a tenth of the true rate, everyone gets the warning, and seat 3's lost sample goes unseen.
"$PROGRAM" --high 100 --low 50 --rate 10 practice.csv > report
[ "$(grep -c '^Most samples come too soon for --rate' report)" = 8 ]
tail -n 8 report | tr -s ' ' | grep -qxF 'seat3 2879 2 0.850 500.0 243.8 24.0'

# With no rest, the practice is one piece. Its last stroke is cut off, and is first seen at 110 N.
"$PROGRAM" --high 100 --low 50 --rate 100 --pieces practice.csv > report
sed 's/$/ 100.0/' expected > expected_piece
tail -n 8 report | tr -s ' ' | diff expected_piece -
[ "$(grep '^Piece' report)" = 'Piece 1 in practice.csv: 0.500 to 7200.110 s' ]

# Every cycle is 2.5 s, so the base changes nothing, unless it goes back to a stroke that's left out.
"$PROGRAM" --high 100 --low 50 --rate 100 --pieces --base 10 practice.csv > timed
cmp report timed
