# strokes

`strokes` is a terminal command for a rowing coach to run after practice. It reads the forces that
sensors on the oars recorded, and splits them into strokes. It reports each stroke's duration, peak
force and impulse, and each rower's averages and strokes per minute. A stroke that's cut off, is
missing samples, or is too short or too long is listed with its reason, and kept out of every
average.

## Running it
The readings go in a CSV file with a header. This is how examples/pair.csv begins:

    time,rower,force
    0.0,Ann,398.6
    0.0,Bo,326.3
    0.1,Ann,493.1

Build the program, and run it on that file:

    stet build -o tmp/strokes
    tmp/strokes --high 100 --low 50 --rate 10 examples/pair.csv

A stroke's pull begins when force rises above `--high`, and ends when it falls below `--low`. Both
thresholds are in newtons. `--rate` is the number of samples that each sensor takes in a second. The
example prints this report:

    Ann in examples/pair.csv: 112 samples, 0 gaps
    stroke  start s  duration s  peak N  impulse N·s  strokes/min
         1    0.000           -       -            -            -  left out: cut off by the start of the recording
         2    2.246       0.796   511.0        267.7            -
         3    4.703       0.785   520.4        269.3         24.4
         4    7.144       0.800   530.2        270.0         24.6
         5    9.595       0.796   523.7        270.1         24.5

    Bo in examples/pair.csv: 110 samples, 1 gap
    stroke  start s  duration s  peak N  impulse N·s  strokes/min
         1    0.000           -       -            -            -  left out: cut off by the start of the recording
         2    2.289       0.787   462.2        243.6            -
         3    4.800           -       -            -            -  left out: gap from 4.900 to 5.200 s
         4    7.198       0.779   471.0        239.2            -
         5    9.640       0.777   462.7        239.4         24.6

    Averages
    rower  counted  left out  duration s  peak N  impulse N·s  strokes/min
    Ann          4         1       0.794   521.3        269.3         24.5
    Bo           3         2       0.781   465.3        240.7         24.6

You can name several files. An option applies to all of them, so one that takes a value can't be
given twice, even with the same value. The command exits with 0 after a report, with 1 if a file
can't be used, and with 2 for a wrong option.

## How it measures
- A **recording** is one rower's readings in one file, and has a table of its own. Nothing is
  measured or timed from one recording into the next.
- A **step** is the time from one sample to the next. It should be one sampling **period**, which is
  a second divided by `--rate`.
- A **gap** is a step of over 1.5 periods. Anything up to that is taken as jitter in the timing. A
  missing sample spoils a stroke only if the step that it leaves is a gap, so give the true
  `--rate`.
- A stroke's **impulse** is the area under its force. Force is taken to run in a straight line
  between samples, and a pull starts and ends where that line crosses the thresholds. The impulse is
  the sum of the trapezoids between those two crossings, measured from zero force.
- A stroke is **whole** if it was recorded with no gap, from a sample below `--low` before it to one
  after it.
- A stroke **counts** if it's whole and lasts from 0.1 to 5 seconds, and any other is **left out**.
  A shorter pull is taken for a knock of the oar, and a longer one for a stuck sensor. That's judged
  to the microsecond, and not by the three places shown, so you may see `too long, at 5.000 s`.
- A **cycle** runs from one stroke's start to the next one's, if both count and there's no gap
  between them. A stroke's `strokes/min` is 60 over the cycle that leads up to it, and a rower's is
  60 over the mean of all their cycles.
- A **rest** is a cycle of more than 10 seconds. The stroke after it shows `-` for its rate, and the
  rest is no part of the rower's. The strokes on both sides still count.

## Input files
- Each file is in UTF-8. `time` is in seconds from any starting point, and `force` is in newtons.
  The columns can be in any order, and others are ignored.
- A row is one line. A quoted cell can't run on to the next, where it could swallow readings.
- Rowers' rows can be mixed, but each rower's times have to go forward, even in rows with no force.
  Put a sculler's two oars in two files, or give them two names.
- A rower who's in several files gets one line of averages. A file with no `rower` column is a rower
  of its own, named after the file.
- A blank or `NaN` force is a missing sample. Any other line that can't be read stops the run, with
  its file and line number.

## Warnings
Four warnings can appear under a recording's heading. None of them changes a figure.
- `Most samples are followed by a gap` means that `--rate` may be too high, or that the times may
  not be in seconds.
- `Most samples come too soon` means that `--rate` may be too low, or that several rowers' rows may
  have been taken as one's. It appears if more than half of the steps are **short**, which is 0.75
  periods or less, since a lost sample then leaves no gap. The stated rate still decides what a gap
  is.
- `No force before` gives the time of a rower's first force in a file, if their first row is more
  than 1.5 periods earlier. The sensor may have started late.
- `No force after` gives the time of their last force, if their last row is that much later. The
  sensor may have died. A recording with no force at all gets neither of these two.

Two more are about a whole file, and go to standard error.
- If a file has more than two columns and none is `rower`, as with `time,seat,force` or
  `# rower,time,force`, a warning says that all its rows are taken as one rower's.
- If the last line has no line ending, a warning says that it wasn't used, since the logger may have
  died while writing it. If the line is whole, add the ending.

## A steadier rate
A rate that's timed over one stroke jumps about. `--base N` times it over N strokes, as a stopwatch
does. N is a whole number from 1 to 10, and is 1 if you don't give it.

A stroke's `strokes/min` is then 60 × N over the seconds from the start of the stroke N rows above
it to its own start. Strokes that start at 0.5, 3.5, 5.5, 9.5 and 11.5 s show `-`, 20.0, 24.0, 20.0
and 22.5 with `--base 3`.

- **The timing starts again** at the top of a table, and after a gap, a rest or a stroke that's left
  out. The first stroke there shows `-`, the next is timed over one cycle, the next over two, and so
  on up to N.
- **Only the stroke tables change.** The averages and the pieces are the same with any base.

## Pieces
An outing is rowed in pieces, with rests between them. `--pieces` prints the same report, and then
each piece:

    tmp/strokes --high 100 --low 50 --rate 1 --pieces examples/outing.csv

That report ends with:

    Averages
    rower  counted  left out  duration s  peak N  impulse N·s  strokes/min
    Ann         10         0       1.663   450.0        435.9         24.0
    Bo          10         0       1.450   360.0        337.1         23.3

    Piece 1 in examples/outing.csv: 0.250 to 12.500 s
    rower  counted  left out  duration s  peak N  impulse N·s  strokes/min  % of top
    Ann          5         0       1.625   400.0        384.4         20.0     100.0
    Bo           5         0       1.250   200.0        168.8         20.0      43.9

    Piece 2 in examples/outing.csv: 37.167 to 45.200 s
    rower  counted  left out  duration s  peak N  impulse N·s  strokes/min  % of top
    Ann          5         0       1.700   500.0        487.5         30.0      82.7
    Bo           4         0       1.750   600.0        589.6         30.0     100.0

    Outside pieces in examples/outing.csv
    rower  counted  left out  duration s  peak N  impulse N·s  strokes/min
    Ann          0         0           -       -            -            -
    Bo           1         0       1.250   200.0        168.8            -

- **A piece belongs to the whole boat.** All of a file's strokes, counted or left out, are taken in
  order of start. A new stretch begins wherever a start is more than 10 seconds after the one
  before, so one rower can sit out without ending it. A piece's times are its first and last starts.
- **`--min-strokes N` sets the shortest piece.** A stretch is a piece if some rower has at least N
  strokes in it, counted or left out. N is from 1 to 1000, and is 5 if you don't give it. The
  strokes of shorter stretches, such as taps to straighten the boat, are outside pieces, and share
  the last table.
- **The figures** follow the averages' rules, over each rower's own strokes in the piece. `% of top`
  is a rower's mean impulse as a percentage of the highest in the piece, from unrounded means. It's
  `-` if the rower has no counted stroke there, or the highest mean isn't above zero.
- **`--same-clock` joins the files.** Without it, each file has its own pieces, numbered from 1. If
  you have a file for each oar, add it to find the pieces over all the files together. A rower who's
  in several files is then one rower, but no stroke or cycle runs from one file into another.

`--min-strokes` and `--same-clock` both need `--pieces`.

## Limits
- A stuck sensor or a knock that lasts from 0.1 to 5 seconds still counts.
- A sensor whose rows simply stop gets no warning.
- Forces are taken as written, even a drifted zero or an error code such as -9999.
- Times that are too coarse for `--rate` look like gaps.
- A copy of a file counts twice, and a seat number is the same rower in every file.
- A pull that never passes `--high` isn't seen, and lowers the stroke rate.
- No cycle passes over a stroke that's left out, so a rower with a knock in every recovery has no
  rate.
- Readings can't tell a rest from a slow stroke, so rowing at under 6 a minute shows no rate, and a
  shorter pause still lowers it.
- Paddling or knocking the oar above `--high` through a rest joins two pieces.
- A gap or a stuck sensor that hides everyone's strokes for over 10 seconds splits a piece.
- `--same-clock` is taken on trust. Nothing checks that the files' clocks agree.

## What's proved, and what's tested
The proofs are about the figures before they're printed, and take the libraries' own claims as
given. A gap here is a step that's too long for the `--rate` that you give. If that rate is too low,
a lost sample may leave no gap.

**These are proved of the strokes,** for any one rower's samples, thresholds and sampling rate:
- Noise around one threshold never splits a stroke: between the beginnings of any two, force has
  gone below the low threshold and then above the high one.
- Every sample above the high threshold is in exactly one stroke.
- A stroke counts just when it's whole and lasts from 0.1 to 5 seconds. Every other is left out,
  with all of its true reasons and no others. Only a whole one is called too short or too long.
- A stroke's start, end, peak, impulse and cycle are as described above, with the crossings rounded
  down to a microsecond. A rest changes neither its measurements nor whether it counts.
- No impulse and no cycle covers any time in a gap.
- With the true `--rate`, jitter that changes a step by less than half a period neither looks like a
  gap nor hides one.
- A recording is marked for the warning that `--rate` looks too low just when more than half of its
  steps are short. For three or more evenly spaced samples, that's just when a lost one would leave
  no gap.

**These are proved of the rates and averages:**
- A stroke's rate is timed from start to start, over as many cycles in a row as lead up to it, up to
  the base. That time never takes in a gap, a rest or a stroke that's left out.
- A rower's rate takes in all of their cycles of 10 seconds or less, and none that's longer. No rate
  is under 6 a minute.
- The averages are over just the strokes that count, and would be the same without the others.
- Each mean is exact. It and the strokes per minute are rounded to the nearest figure.

**These are proved of reading the files:**
- No row is passed over in silence. Each is blank, or is the header, or is filed under its own
  rower, or is refused.
- A line that isn't valid CSV, or that ends inside a quote, is refused. A line with no ending is
  never read as a row.
- A row is refused unless it's later than all of that rower's earlier rows in the file, with or
  without a force.
- Each rower in a file gets one recording, with all of their own samples and nobody else's.
- A recording is marked for `No force before` or `No force after` just when one of that rower's rows
  in the file is over 1.5 periods beyond their first or last force, and with that force's time.
- Over several files, each rower is listed once, with all of their own strokes and nobody else's.
- No input crashes the program, as by an overflow, unless it runs out of memory.

**These are proved of the pieces,** for any strokes and any `--min-strokes`:
- Every stroke is in exactly one piece, or is outside pieces.
- A new stretch begins just where a start is over 10 seconds after the one before. It's a piece just
  when some rower has enough strokes in it.
- A rower's strokes in a piece, or outside pieces, are all of their own there and nobody else's.
  Together they add up to that rower's counts, totals and cycles in the file, or in all the files
  with `--same-clock`.
- Without `--same-clock`, each rower brings all of their strokes in a file to that file's pieces,
  and none from another file.
- For `% of top`, the highest mean is picked, and the percentage is the nearest tenth to the exact
  one. It's missing just when there's no mean, or the highest isn't above 0.

**These are only tested:**
- A cell is read as the right number or as a missing sample, and the right spellings are taken as
  the same name or heading.
- A good file is accepted, and a bad one gets the right message.
- Every whole line of every file is read, and each recording reaches the report under its own file's
  name.
- A file or an option's value that's given twice is refused, and a line over 1 MiB isn't read whole
  into memory.
- The options reach the calculations, and `--base` changes only the stroke tables' rates.
- The printed report has each name and figure in the right cell, with the right units, places and
  headings, and the right words and times in each reason.
- Each warning is printed, and changes nothing else. The warnings that most samples are followed by
  a gap, and that there's no rower column, come just when they should.
- The pieces' tables take the right time as a stroke's start, hold the right strokes and means, and
  add up to the averages as printed.
- The pieces don't depend on the order of the files, or on how rowers' rows are mixed.

The tests run the whole command on generated files, with several rowers and missing forces, and
compare every figure, reason, warning and piece with a separate model. They take times, forces and
rates at their limits through to the printed averages, and cut files off at every byte. They also
run 5,000 files at once, 50,000 pieces, and two hours of an eight at 100 Hz. That last takes about a
second and 100 MB, with or without `--pieces` and `--base`.
